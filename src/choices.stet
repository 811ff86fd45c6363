// Choosing an option. Anyone in the household may, and so may a counselor on their behalf.
import calls { Seen }
import time { Date }
import server/backend { Tx, User }
import ./access { Pass }
import ./calendar { Countdown }
import ./category { Category, Choice }
import ./daily_limit
import ./decisions { Standing }
import ./expected
import ./history
import ./reminders
import ./rules
import ./state { Event, State }

export mutation choose(
  user: User,
  edit db: State,
  edit tx: Tx,
  seen: Seen<Standing>,
  option_id: Text,
) {
  spec is_repeat = expected.category_of(old db, seen.value)?.choice?.option_id == option_id
  claim succeeds
    == (expected.is_up_to_date(seen.value, old db, user, tx.now)
      and seen.value.ordered_on is none
      and seen.value.terms.any(it => it.option_id == option_id and it.is_in_reach)
      and (is_repeat
        or expected.has_choices_left(old db, user, seen.value.apartment_id, tx.now, 1)))
  claim if succeeds {
    expected.category_of(db, seen.value) is some(kept) and kept.choice?.option_id == option_id
  }

  claim if is_repeat {
    identical(db.history, old db.history) and identical(db.tallies, old db.tallies)
  }

  pass = access.pass(db, user, seen.value.apartment_id)
  earlier_choice = pass.category(db, seen.value.category_id).choice
  saved = decisions.change(edit db, pass, tx.now, seen, (category, countdown) => {
    category.choose(option_id, tx.user_id, countdown)
  })

  prove seen.value.terms.any(it => it.option_id == option_id and it.is_in_reach)
  if saved.choice != earlier_choice {
    daily_limit.add_to_tally(edit db, user, pass, tx.now, 1)
    history.record(edit db, edit tx, pass, "chose {saved.selection_in_words()}")
  }
}

// Leaves the category to its standard. Once that no longer fits, this would be a way of choosing
// something late, so it's then up to a counselor.
export mutation withdraw(user: User, edit db: State, edit tx: Tx, seen: Seen<Standing>) {
  claim succeeds
    == (expected.is_up_to_date(seen.value, old db, user, tx.now)
      and seen.value.stage is :chosen
      and expected.has_choices_left(old db, user, seen.value.apartment_id, tx.now, 1)
      and (access.is_counselor(user)
        or seen.value.terms.any(it => it.option_id == seen.value.standard_id and it.is_in_reach)))
  claim if succeeds {
    expected.category_of(db, seen.value) is some(kept) and kept.choice is none
  }

  pass = access.pass(db, user, seen.value.apartment_id)
  saved = decisions.change(edit db, pass, tx.now, seen, (category, countdown) => {
    category.withdraw_choice()
    if not (countdown.has_time_for(category.standard().lead_days) or access.is_counselor(user)) {
      fail calls.invalid("It's too late to go back to the standard. Please talk to your counselor.")
    }
  })

  daily_limit.add_to_tally(edit db, user, pass, tx.now, 1)
  history.record(edit db, edit tx, pass, "undid the choice for {saved.name}")
  if access.is_counselor(user) {
    reminders.announce_standard(db, edit tx, pass, seen.value.category_id)
  }
}

// Chooses the standard in each category that a confirmation listed, unless it has changed since.
// Returns the ids of those that got it. The store keeps a reply for a day, so this one mustn't grow
// with what was sent.
export mutation take_standards(
  user: User,
  edit db: State,
  edit tx: Tx,
  apartment_id: Text,
  listed: List<Standing>,
) -> Set<Text> {
  claim if expected.may_see(old db, user, apartment_id)
      and expected.has_choices_left(old db, user, apartment_id, tx.now, listed.size) {
    succeeds
  }

  claim if succeeds {
    expected.countdown(old db, apartment_id, tx.now) is some(dates)
      and (every id: Text {
        result.has(id) == any shown in listed {
          shown.category_id == id and expected.can_take(shown, old db, apartment_id, dates)
        }
      })
      and every shown in listed {
        if expected.can_take(shown, old db, apartment_id, dates) {
          expected.category_of(db, shown)?.choice
            == Choice { option_id: shown.standard_id, user_id: tx.user_id, made_on: dates.today }
        }
      }
  }

  claim if succeeds {
    result.size == expected.entries_added(old db, db, apartment_id)
  }

  // A category changes only if it was listed just as it stood.
  claim every key: (Text, Text) {
    identical(db.categories.row(key), (old db).categories.row(key)) or any shown in listed {
      (shown.apartment_id, shown.category_id) == key
        and expected.is_up_to_date(shown, old db, user, tx.now)
    }
  }

  // Whatever was sent, nobody loses a choice that they've made, or owes more.
  claim every key: (Text, Text) {
    (was, kept) = ((old db).saved_category(key.0, key.1), db.saved_category(key.0, key.1))
    (was?.choice is none or identical(kept, was)) and expected.owed(kept) == expected.owed(was)
  }

  // The proofs of the rules rest on the claims below.
  claim tx.user_id == old tx.user_id and tx.now == old tx.now
  claim if succeeds { expected.may_see(old db, user, apartment_id) }
  claim if succeeds {
    expected.countdown(old db, apartment_id, tx.now) is some(dates) and every key: (Text, Text) {
      identical(db.categories.row(key), (old db).categories.row(key))
        or (key.0 == apartment_id
          and (old db).saved_category(key.0, key.1) is some(was)
          and expected.is_left_to_standard(was, dates)
          and is_taken(old db, db, key, tx.user_id, dates.today)
          and rules.is_entered(old db, db, key, tx.user_id, tx.now))
    }
  }

  claim if succeeds {
    only_entries_added(old db, db, apartment_id, tx.user_id, tx.now)
  }

  claim if succeeds and result.size == 0 { identical(db.history, old db.history) }
  claim if succeeds {
    daily_limit.is_tallied(old db, db, user, apartment_id, tx.now, result.size)
  }

  pass = access.pass(db, user, apartment_id)
  countdown = pass.countdown(db, tx.now)
  prove expected.countdown(db, apartment_id, tx.now) == countdown
  ids = still_to_take(db, pass, listed, countdown)
  prove every id in ids {
    db.saved_category(apartment_id, id) is some(category)
      and expected.is_left_to_standard(category, countdown)
  }

  prove every id in ids {
    any shown in listed {
      (shown.apartment_id, shown.category_id) == (apartment_id, id)
        and expected.is_up_to_date(shown, db, user, tx.now)
    }
  }

  prove every shown in listed {
    if expected.can_take(shown, db, apartment_id, countdown) {
      ids.has(shown.category_id)
        and shown.apartment_id == apartment_id
        and expected.category_of(db, shown)?.standard_id == shown.standard_id
    }
  }

  choose_standards(edit db, edit tx, pass, ids, countdown)
  daily_limit.add_to_tally(edit db, user, pass, tx.now, ids.size)
  ids
}

// Returns the ids of the listed categories that can get their standards.
fn still_to_take(db: State, pass: Pass, listed: [Standing], countdown: Countdown) -> Set<Text> {
  spec apartment_id = Text(pass.apartment_id())
  claim succeeds and result.size <= listed.size
  claim succeeds and every id: Text {
    result.has(id) == any shown in listed {
      shown.category_id == id and expected.can_take(shown, db, apartment_id, countdown)
    }
  }

  var ids = Set<Text>()
  for done, shown in listed {
    invariant ids.size <= done
    invariant every id: Text {
      ids.has(id) == any it in listed[..done] {
        it.category_id == id and expected.can_take(it, db, apartment_id, countdown)
      }
    }

    if can_take(db, pass, shown, countdown) { ids.add(shown.category_id) }
  }

  ids
}

fn can_take(db: State, pass: Pass, shown: Standing, countdown: Countdown) -> Bool {
  claim succeeds and result == expected.can_take(shown, db, pass.apartment_id(), countdown)

  if not db.categories.has(pass.key(shown.category_id)) { return false }
  category = pass.category(db, shown.category_id)
  shown == Standing(pass, shown.category_id, category, countdown)
    and not category.is_spoken_for()
    and countdown.has_time_for(category.standard().lead_days)
}

fn choose_standards(edit db: State, edit tx: Tx, pass: Pass, ids: Set<Text>, countdown: Countdown) {
  spec apartment_id = Text(pass.apartment_id())
  proved require every id in ids {
    db.saved_category(apartment_id, id) is some(category)
      and expected.is_left_to_standard(category, countdown)
  }

  claim succeeds and tx.user_id == old tx.user_id and tx.now == old tx.now
  claim every key: (Text, Text) {
    if key.0 == apartment_id and ids.has(key.1) {
      is_taken(old db, db, key, tx.user_id, countdown.today)
    } else {
      identical(db.categories.row(key), (old db).categories.row(key))
    }
  }

  claim every id in ids {
    rules.is_entered(old db, db, (apartment_id, id), tx.user_id, tx.now)
  }

  claim only_entries_added(old db, db, apartment_id, tx.user_id, tx.now)
  claim expected.entries_added(old db, db, apartment_id) == ids.size
  claim if ids.size == 0 { identical(db.history, old db.history) }

  for id in ids {
    invariant tx.user_id == old tx.user_id and tx.now == old tx.now
    invariant every key: (Text, Text) {
      if key.0 == apartment_id and ids.has(key.1) and not _rest.has(key.1) {
        is_taken(old db, db, key, tx.user_id, countdown.today)
      } else {
        identical(db.categories.row(key), (old db).categories.row(key))
      }
    }

    invariant every done in ids {
      _rest.has(done) or rules.is_entered(old db, db, (apartment_id, done), tx.user_id, tx.now)
    }

    invariant only_entries_added(old db, db, apartment_id, tx.user_id, tx.now)
    invariant expected.entries_added(old db, db, apartment_id) == ids.size - _rest.size()
    invariant if ids.size == 0 { identical(db.history, old db.history) }

    var category = pass.category(db, id)
    category.choose(category.selected_id(), tx.user_id, countdown)
    db.put_category(pass.key(id), category)
    history.record(edit db, edit tx, pass, "chose {category.selection_in_words()}")
  }
}

// Whether all that has changed about the category is that this person chose its standard.
spec fn is_taken(
  earlier: State,
  later: State,
  key: (Text, Text),
  user_id: Text,
  today: Date,
) -> Bool {
  was = earlier.saved_category(key.0, key.1) else return false
  kept = later.saved_category(key.0, key.1) else return false
  later.categories.row(key)?.owner == key.0
    and kept.choice == Choice { option_id: was.standard_id, user_id, made_on: today }
    and identical(Category { ..kept, choice: none }, was)
}

spec fn only_entries_added(
  earlier: State,
  later: State,
  apartment_id: Text,
  user_id: Text,
  now: Moment,
) -> Bool {
  later.history.has_same_origin(earlier.history) and every key: (Text, Text) {
    identical(later.history.row(key), earlier.history.row(key))
      or (earlier.history.row(key) is none
        and key.0 == apartment_id
        and later.history.row(key)?.owner == apartment_id
        and later.saved_event(key.0, key.1) is some(added)
        and added.user_id == user_id
        and added.at == now)
  }
}
