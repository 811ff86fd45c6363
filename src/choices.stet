// Choosing an option, and undoing that. Anyone in the household may, and so may a counselor on
// their behalf.
import calls { Seen }
import server/backend { Tx, User }
import ./access
import ./daily_limit
import ./decisions { Standing }
import ./expected
import ./history
import ./household_mail
import ./old_screens
import ./state { State }

part taking_standards, proofs/taking_standards

export mutation choose(
  user: User,
  edit db: State,
  edit tx: Tx,
  seen: Seen<Standing>,
  option_id: Text,
) {
  spec is_repeat = expected.category_of(old db, seen.value)?.choice?.option_id == option_id
  claim succeeds
    == (expected.is_up_to_date(seen.value, old db, user, tx.now)
      and seen.value.ordered_on is none
      and seen.value.terms.any(it => it.option_id == option_id and it.is_in_reach)
      and (is_repeat
        or expected.has_choices_left(old db, user, seen.value.apartment_id, tx.now, 1)))
  claim if succeeds {
    expected.category_of(db, seen.value) is some(kept) and kept.choice?.option_id == option_id
  }

  claim if is_repeat {
    identical(db.history, old db.history) and identical(db.tallies, old db.tallies)
  }

  pass = access.pass(db, user, seen.value.apartment_id)
  (was, saved) = old_screens.guarded_edit(edit db, pass, tx.now, seen, (category, countdown) => {
    category.choose(option_id, tx.user_id, countdown)
  })

  prove seen.value.terms.any(it => it.option_id == option_id and it.is_in_reach)
  if saved.choice != was.choice {
    daily_limit.add_to_tally(edit db, user, pass, tx.now, 1)
    history.record(edit db, edit tx, pass, "chose {saved.selection_in_words()}")
  }
}

// Leaves the category to its standard. Once that no longer fits, this would be a way of choosing
// something late, so it's then up to a counselor.
export mutation withdraw(user: User, edit db: State, edit tx: Tx, seen: Seen<Standing>) {
  claim succeeds
    == (expected.is_up_to_date(seen.value, old db, user, tx.now)
      and seen.value.stage is :chosen
      and expected.has_choices_left(old db, user, seen.value.apartment_id, tx.now, 1)
      and (access.is_counselor(user)
        or seen.value.terms.any(it => it.option_id == seen.value.standard_id and it.is_in_reach)))
  claim if succeeds {
    expected.category_of(db, seen.value) is some(kept) and kept.choice is none
  }

  pass = access.pass(db, user, seen.value.apartment_id)
  (was, saved) = old_screens.guarded_edit(edit db, pass, tx.now, seen, (category, countdown) => {
    category.withdraw_choice()
    if not (countdown.has_time_for(category.standard().lead_days) or access.is_counselor(user)) {
      fail calls.invalid("It's too late to go back to the standard. Please talk to your counselor.")
    }
  })

  daily_limit.add_to_tally(edit db, user, pass, tx.now, 1)
  history.record(edit db, edit tx, pass, "undid the choice for {saved.name}")
  if access.is_counselor(user) {
    household_mail.announce_change(db, edit tx, pass, seen.value.category_id, was, saved)
  }
}
