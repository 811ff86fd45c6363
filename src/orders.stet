// What the counselor has ordered, and has still to order.
import calls { Seen }
import time { Date }
import server/backend { Now, Staff, Tx, User }
import ./access
import ./decisions { Decision, Standing }
import ./history
import ./state { State }

pub data Line { apartment: Text, decision: Decision }

// The whole village's orders, with the most urgent first.
pub data Book { to_order: List<Line>, on_its_way: List<Line> }

export query book(counselor: Staff, db: State, now: Now) -> Book {
  today = db.village.date_at(now)
  var book = Book { to_order: [], on_its_way: [] }
  for pass in access.passes(db, User.of_staff(counselor)) {
    apartment = pass.apartment(db).name
    for decision in decisions.all(db, pass, pass.countdown(db, now)) {
      if is_to_order(decision, today) {
        book.to_order.push(Line { apartment, decision })
      } else if decision.standing.stage is :ordered and decision.ready_day >= today {
        book.on_its_way.push(Line { apartment, decision })
      }
    }
  }

  book.to_order.sort_by(line => line.decision.selected.last_day)
  book.on_its_way.sort_by(line => (not line.decision.standing.is_late, line.decision.ready_day))
  book
}

// A standard has to be ordered on the very day that it applies, so it's listed a week ahead.
fn is_to_order(decision: Decision, today: Date) -> Bool {
  match decision.standing.stage {
    :open => time.days_between(today, decision.standard.last_day) <= 7
    :chosen | :defaulted => true
    :ordered => false
  }
}

export mutation place(counselor: Staff, edit db: State, edit tx: Tx, seen: Seen<Standing>) {
  pass = access.counselor_pass(db, counselor, seen.value.apartment_id)
  saved = decisions.change(edit db, pass, tx.now, seen, (category, countdown) => {
    category.order(countdown)
  })

  history.record(edit db, edit tx, pass, "ordered {saved.selection_in_words()}")
}

export mutation cancel(counselor: Staff, edit db: State, edit tx: Tx, seen: Seen<Standing>) {
  pass = access.counselor_pass(db, counselor, seen.value.apartment_id)
  saved =
    decisions.change(edit db, pass, tx.now, seen, (category, _) => { category.cancel_order() })
  history.record(edit db, edit tx, pass, "canceled the order of {saved.selection_in_words()}")
}
