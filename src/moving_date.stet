// Trying another moving date, and changing to it.
import calls { Seen }
import time { Date }
import server/backend { Now, Staff, Tx, User }
import ./access { Pass }
import ./calendar { Countdown }
import ./category { Category }
import ./effects { Effect }
import ./expected
import ./history
import ./household_mail
import ./option { Option }
import ./state { Apartment, State }

// `days_late` is 0 unless the option is the one that's selected.
pub data Impact { effect: Effect, category: Text, option: Option, days_late: Int }

pub data Preview { apartment_id: Text, old_day: Date, new_day: Date, impacts: List<Impact> }

fn Preview.new(db: State, pass: Pass, now: Moment, new_day: Date) -> Preview {
  claim succeeds == expected.can_move(db, pass.apartment_id(), new_day, now)
  claim if succeeds {
    result.apartment_id == pass.apartment_id() and result.new_day == new_day
  }

  claim if succeeds { expected.is_true_preview(result, db, now) }

  current = pass.countdown(db, now)
  calendar.check_moving_day(new_day, current.today)
  proposed = Countdown { ..current, moving_day: new_day }
  impacts = all_impacts(pass.categories(db), current, proposed)
  Preview { apartment_id: pass.apartment_id(), old_day: current.moving_day, new_day, impacts }
}

fn all_impacts(
  categories: Map<Text, Category>,
  current: Countdown,
  proposed: Countdown,
) -> List<Impact> {
  claim every impact in result {
    any _, category in categories { expected.is_impact_on(impact, category, current, proposed) }
  }

  claim every _, category in categories {
    expected.has_all_impacts_on(result, category, current, proposed)
  }

  categories.values().flat_map(category => impacts_on(category, current, proposed))
}

fn impacts_on(category: Category, current: Countdown, proposed: Countdown) -> List<Impact> {
  claim every impact in result { expected.is_impact_on(impact, category, current, proposed) }
  claim expected.has_all_impacts_on(result, category, current, proposed)

  var impacts = List<Impact>()
  for id, option in category.options {
    effect = effects.on_option(category, id, current, proposed) else continue
    days_late = if id == category.selected_id() { category.days_late(proposed) } else { 0 }
    impacts.push(Impact { effect, category: category.name, option, days_late })
  }

  impacts
}

export query preview(
  counselor: Staff,
  db: State,
  now: Now,
  apartment_id: Text,
  moving_day: Date,
) -> Preview {
  claim succeeds
    == (expected.may_see(db, User.of_staff(counselor), apartment_id)
      and expected.can_move(db, apartment_id, moving_day, now))
  claim if succeeds {
    result.apartment_id == apartment_id and result.new_day == moving_day
  }

  claim if succeeds { expected.is_true_preview(result, db, now) }

  Preview(db, access.counselor_pass(db, counselor, apartment_id), now, moving_day)
}

// Only the date is saved. Whether something is late is worked out from it whenever it's shown.
// allow(mass-assignment): The preview's options are only compared, and never saved.
export mutation change(counselor: Staff, edit db: State, edit tx: Tx, seen: Seen<Preview>) {
  claim if succeeds { expected.is_true_preview(seen.value, old db, tx.now) }
  claim if succeeds {
    db.saved_moving_day(seen.value.apartment_id) == seen.value.new_day
  }

  Preview { apartment_id, old_day, new_day, .. } = seen.value
  pass = access.counselor_pass(db, counselor, apartment_id)
  seen.check_unchanged(Preview(db, pass, tx.now, new_day))
  if new_day == old_day { fail calls.invalid("That's already the moving date.") }

  db.put_apartment(apartment_id, Apartment { ..pass.apartment(db), moving_day: new_day })
  dates = "from {calendar.in_words(old_day)} to {calendar.in_words(new_day)}"
  history.record(edit db, edit tx, pass, "changed moving day {dates}")
  household_mail.announce_new_date(db, edit tx, pass)
}
