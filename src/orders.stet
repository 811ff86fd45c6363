// What the counselor has ordered, and has still to order.
import calls { Seen }
import time { Date }
import server/backend { Now, Staff, Tx, User }
import ../share/lateness
import ./access { Pass }
import ./calendar { in_words }
import ./decisions { Decision, Standing }
import ./expected
import ./history
import ./household_mail
import ./old_screens
import ./state { State }

pub data Line { apartment: Text, decision: Decision }

// The whole village's orders, with the most urgent first.
pub data Book { to_order: List<Line>, on_its_way: List<Line> }

export query book(counselor: Staff, db: State, now: Now) -> Book {
  claim if succeeds {
    expected.is_true_book(result, db, User.of_staff(counselor), now)
  }

  (lines, today) = (all_lines(db, User.of_staff(counselor), now), db.village.date_at(now))
  prove every line in lines {
    is_to_order(line.decision, today)
      == expected.is_due(db, line.decision.standing.apartment_id, line.decision.id, now)
  }

  prove every line in lines {
    is_on_its_way(line.decision)
      == expected.is_awaited(db, line.decision.standing.apartment_id, line.decision.id)
  }

  Book(lines, today)
}

fn all_lines(db: State, user: User, now: Moment) -> List<Line> {
  claim if succeeds {
    every line in result { expected.is_true_line(line, db, now) }
  }

  claim if succeeds {
    every apartment_id: Text {
      every id: Text {
        if expected.may_see(db, user, apartment_id) and db.categories.has((apartment_id, id)) {
          expected.has_line(result, apartment_id, id)
        }
      }
    }
  }

  passes = access.passes(db, user)
  var lines = List<Line>()
  for done, pass in passes {
    // The lines so far are true, and cover each apartment that's done.
    invariant every line in lines { expected.is_true_line(line, db, now) }
    invariant every earlier in passes[..done] {
      every id: Text {
        if db.categories.has((earlier.apartment_id(), id)) {
          expected.has_line(lines, earlier.apartment_id(), id)
        }
      }
    }

    lines.append(lines_for(db, pass, now))
  }

  lines
}

fn lines_for(db: State, pass: Pass, now: Moment) -> List<Line> {
  claim if succeeds {
    every line in result { expected.is_true_line(line, db, now) }
  }

  claim if succeeds {
    every id: Text {
      if db.categories.has((pass.apartment_id(), id)) {
        expected.has_line(result, pass.apartment_id(), id)
      }
    }
  }

  apartment = pass.apartment(db).name
  decisions.all(db, pass, pass.countdown(db, now)).map(decision => Line { apartment, decision })
}

fn Book.new(take lines: List<Line>, today: Date) -> Book {
  claim is_permutation(
    result.to_order,
    (old lines).filter(line => is_to_order(line.decision, today)),
  )
  claim is_permutation(result.on_its_way, (old lines).filter(line => is_on_its_way(line.decision)))

  var book = Book { to_order: [], on_its_way: [] }
  for line in take lines {
    if is_to_order(line.decision, today) {
      book.to_order.push(line)
    } else if is_on_its_way(line.decision) {
      book.on_its_way.push(line)
    }
  }

  book.to_order.sort_by(line => line.decision.selected.last_day)
  book.on_its_way.sort_by(line => (urgency(line.decision), line.decision.ready_day))
  book
}

fn is_on_its_way(decision: Decision) -> Bool { decision.standing.stage is :ordered }

fn urgency(decision: Decision) -> Int {
  if decision.is_past_due { 0 } else if decision.standing.is_late { 1 } else { 2 }
}

// A standard has to be ordered on the very day that it applies, so it's listed a week ahead.
fn is_to_order(decision: Decision, today: Date) -> Bool {
  match decision.standing.stage {
    :open => time.days_between(today, decision.standard.last_day) <= 7
    :chosen | :defaulted => true
    :ordered | :installed => false
  }
}

export mutation place(
  counselor: Staff,
  edit db: State,
  edit tx: Tx,
  seen: Seen<Standing>,
  day: Date,
) {
  claim succeeds
    == (expected.is_up_to_date(seen.value, old db, User.of_staff(counselor), tx.now)
      and (seen.value.stage is :chosen | :defaulted)
      and expected.category_of(old db, seen.value) is some(was)
      and expected.countdown(old db, seen.value.apartment_id, tx.now) is some(dates)
      and expected.can_date_order(was, day, dates))

  // Nobody orders something other than what they saw, or later than they were warned.
  claim if succeeds {
    expected.category_of(db, seen.value) is some(kept)
      and expected.countdown(db, seen.value.apartment_id, tx.now) is some(dates)
      and kept.ordered_on == day
      and expected.selected_id(kept) == seen.value.selected_id
      and expected.days_late(kept, dates) <= seen.value.days_late
      and (day != dates.today or expected.days_late(kept, dates) == seen.value.days_late)
      and every it in seen.value.terms {
        if it.option_id == seen.value.selected_id {
          expected.days_late(kept, dates)
            == lateness.if_ordered(day, it.last_day, kept.selected().lead_days, dates.today)
        }
      }
  }

  pass = access.counselor_pass(db, counselor, seen.value.apartment_id)
  (was, saved) = old_screens.guarded_edit(edit db, pass, tx.now, seen, (category, countdown) => {
    category.order(day, countdown)
  })

  history.record(edit db, edit tx, pass, "ordered {saved.selection_in_words()} on {in_words(day)}")
  household_mail.announce_change(db, edit tx, pass, seen.value.category_id, was, saved)
}

export mutation cancel(counselor: Staff, edit db: State, edit tx: Tx, seen: Seen<Standing>) {
  claim succeeds
    == (expected.is_up_to_date(seen.value, old db, User.of_staff(counselor), tx.now)
      and seen.value.stage is :ordered)
  claim if succeeds {
    expected.category_of(db, seen.value) is some(kept)
      and kept.ordered_on is none
      and kept.promised_for is none
  }

  pass = access.counselor_pass(db, counselor, seen.value.apartment_id)
  (was, saved) = old_screens.guarded_edit(edit db, pass, tx.now, seen, (category, _) => {
    category.cancel_order()
  })

  history.record(edit db, edit tx, pass, "canceled the order of {saved.selection_in_words()}")
  household_mail.announce_change(db, edit tx, pass, seen.value.category_id, was, saved)
}

// Sets the day that the supplier has promised, or clears it if there's none.
export mutation promise(
  counselor: Staff,
  edit db: State,
  edit tx: Tx,
  seen: Seen<Standing>,
  day: Date?,
) {
  claim succeeds
    == (expected.is_up_to_date(seen.value, old db, User.of_staff(counselor), tx.now)
      and seen.value.stage is :ordered
      and expected.can_promise(day, (old db).village.date_at(tx.now)))
  claim if succeeds {
    expected.category_of(db, seen.value) is some(kept) and kept.promised_for == day
  }

  claim if expected.category_of(old db, seen.value) is some(was) and was.promised_for == day {
    identical(db.history, old db.history)
  }

  pass = access.counselor_pass(db, counselor, seen.value.apartment_id)
  (was, saved) = old_screens.guarded_edit(edit db, pass, tx.now, seen, (category, countdown) => {
    category.promise(day, countdown.today)
  })

  selection = saved.selection_in_words()
  action = match (seen.value.promised_for, day) {
    (earlier, some(promised)) if earlier != day =>
      "noted that {selection} is promised for {in_words(promised)}"
    (some(earlier), none) => "cleared the promise of {in_words(earlier)} for {selection}"
    else => return
  }

  history.record(edit db, edit tx, pass, action)
  household_mail.announce_change(db, edit tx, pass, seen.value.category_id, was, saved)
}

export mutation install(
  counselor: Staff,
  edit db: State,
  edit tx: Tx,
  seen: Seen<Standing>,
  day: Date,
) {
  claim succeeds
    == (expected.is_up_to_date(seen.value, old db, User.of_staff(counselor), tx.now)
      and seen.value.stage is :ordered
      and seen.value.ordered_on is some(placed)
      and placed <= day <= (old db).village.date_at(tx.now))
  claim if succeeds {
    expected.category_of(db, seen.value) is some(kept) and kept.installed_on == day
  }

  pass = access.counselor_pass(db, counselor, seen.value.apartment_id)
  (_, saved) = old_screens.guarded_edit(edit db, pass, tx.now, seen, (category, countdown) => {
    category.install(day, countdown.today)
  })

  action = "marked {saved.selection_in_words()} as installed on {in_words(day)}"
  history.record(edit db, edit tx, pass, action)
}

export mutation undo_installation(
  counselor: Staff,
  edit db: State,
  edit tx: Tx,
  seen: Seen<Standing>,
) {
  claim succeeds
    == (expected.is_up_to_date(seen.value, old db, User.of_staff(counselor), tx.now)
      and seen.value.stage is :installed)
  claim if succeeds {
    expected.category_of(db, seen.value) is some(kept)
      and kept.installed_on is none
      and kept.ordered_on == seen.value.ordered_on
      and kept.promised_for == seen.value.promised_for
  }

  pass = access.counselor_pass(db, counselor, seen.value.apartment_id)
  (was, saved) = old_screens.guarded_edit(edit db, pass, tx.now, seen, (category, _) => {
    category.undo_installation()
  })

  day = seen.value.installed_on else panic("the screen was up to date")
  action = "undid the mark that {saved.selection_in_words()} was installed on {in_words(day)}"
  history.record(edit db, edit tx, pass, action)
  household_mail.announce_change(db, edit tx, pass, seen.value.category_id, was, saved)
}
