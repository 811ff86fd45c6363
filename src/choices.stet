// Choosing an option. Anyone in the household may, and so may a counselor on their behalf.
import calls { Seen }
import server/backend { Tx, User }
import ./access { Pass }
import ./calendar { Countdown }
import ./decisions { Standing }
import ./expected
import ./history
import ./reminders
import ./state { State, Tally }

export mutation choose(
  user: User,
  edit db: State,
  edit tx: Tx,
  seen: Seen<Standing>,
  option_id: Text,
) {
  spec is_repeat = expected.category_of(old db, seen.value)?.choice?.option_id == option_id
  claim succeeds
    == (expected.is_up_to_date(seen.value, old db, user, tx.now)
      and seen.value.ordered_on is none
      and seen.value.terms.any(it => it.option_id == option_id and it.is_in_reach)
      and (is_repeat
        or expected.has_choices_left(old db, user, seen.value.apartment_id, tx.now, 1)))
  claim if succeeds {
    expected.category_of(db, seen.value) is some(kept) and kept.choice?.option_id == option_id
  }

  claim if is_repeat {
    identical(db.history, old db.history) and identical(db.tallies, old db.tallies)
  }

  pass = access.pass(db, user, seen.value.apartment_id)
  earlier_choice = pass.category(db, seen.value.category_id).choice
  saved = decisions.change(edit db, pass, tx.now, seen, (category, countdown) => {
    category.choose(option_id, tx.user_id, countdown)
  })

  prove seen.value.terms.any(it => it.option_id == option_id and it.is_in_reach)
  if saved.choice != earlier_choice {
    add_to_tally(edit db, user, pass, tx.now, 1)
    history.record(edit db, edit tx, pass, "chose {saved.selection_in_words()}")
  }
}

// Leaves the category to its standard. Once that no longer fits, this would be a way of choosing
// something late, so it's then up to a counselor.
export mutation withdraw(user: User, edit db: State, edit tx: Tx, seen: Seen<Standing>) {
  claim succeeds
    == (expected.is_up_to_date(seen.value, old db, user, tx.now)
      and seen.value.stage is :chosen
      and expected.has_choices_left(old db, user, seen.value.apartment_id, tx.now, 1)
      and (access.is_counselor(user)
        or seen.value.terms.any(it => it.option_id == seen.value.standard_id and it.is_in_reach)))
  claim if succeeds {
    expected.category_of(db, seen.value) is some(kept) and kept.choice is none
  }

  pass = access.pass(db, user, seen.value.apartment_id)
  saved = decisions.change(edit db, pass, tx.now, seen, (category, countdown) => {
    category.withdraw_choice()
    if not (countdown.has_time_for(category.standard().lead_days) or access.is_counselor(user)) {
      fail calls.invalid("It's too late to go back to the standard. Please talk to your counselor.")
    }
  })

  add_to_tally(edit db, user, pass, tx.now, 1)
  history.record(edit db, edit tx, pass, "undid the choice for {saved.name}")
  if access.is_counselor(user) {
    reminders.announce_standard(db, edit tx, pass, seen.value.category_id)
  }
}

// How many standards were chosen, and the names of the listed categories that were left alone.
pub data Taken { chosen: Int, left: List<Text> }

// Chooses the standard in each category that a confirmation listed, unless it has changed since.
export mutation take_standards(
  user: User,
  edit db: State,
  edit tx: Tx,
  apartment_id: Text,
  listed: List<Standing>,
) -> Taken {
  pass = access.pass(db, user, apartment_id)
  countdown = pass.countdown(db, tx.now)
  var chosen = 0, left = List<Text>()
  for shown in listed {
    if take_standard(edit db, edit tx, pass, shown, countdown) {
      chosen += 1
    } else {
      left.push(shown.category_name)
    }
  }

  if chosen > 0 { add_to_tally(edit db, user, pass, tx.now, chosen) }
  Taken { chosen, left }
}

// Returns false if it leaves the category as it is.
fn take_standard(
  edit db: State,
  edit tx: Tx,
  pass: Pass,
  shown: Standing,
  countdown: Countdown,
) -> Bool {
  id = shown.category_id
  if not db.categories.has(pass.key(id)) { return false }
  var category = pass.category(db, id)
  if shown != Standing(pass, id, category, countdown)
      or category.is_spoken_for()
      or not countdown.has_time_for(category.standard().lead_days) {
    return false
  }

  category.choose(shown.standard_id, tx.user_id, countdown)
  db.put_category(pass.key(id), category)
  history.record(edit db, edit tx, pass, "chose {category.selection_in_words()}")
  true
}

const most_per_day = 100

// Counts a resident's choices or undo, or refuses them all if today's limit hasn't room for them.
fn add_to_tally(edit db: State, user: User, pass: Pass, now: Moment, added: Int) {
  require added > 0
  claim succeeds == expected.has_choices_left(old db, user, pass.apartment_id(), now, added)

  if access.is_counselor(user) { return }

  count = match db.tallies.get(pass.key(user.id)) {
    some(tally) if db.village.date_at(tally.latest) == db.village.date_at(now) => tally.count
    else => 0
  }

  if count >= most_per_day {
    fail calls.invalid(
      "You've made {most_per_day} changes today, which is the most for one day. Please call your counselor."
    )
  }

  if count + added > most_per_day {
    fail calls.invalid(
      "That would be over {most_per_day} changes today, which is the most for one day. Please call your counselor."
    )
  }

  db.tallies.put(pass.key(user.id), Tally { latest: now, count: count + added })
}
