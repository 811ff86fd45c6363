// What the counselor has ordered, and has still to order.
import calls { Seen }
import server/backend { Staff, Tx }
import ./access
import ./decisions { Standing }
import ./state { State }

export mutation place(counselor: Staff, edit db: State, edit tx: Tx, seen: Seen<Standing>) {
  pass = access.counselor_pass(db, counselor, seen.value.apartment_id)
  decisions.change(edit db, pass, tx.now, seen, (category, countdown) => {
    category.order(countdown)
  })
}

export mutation cancel(counselor: Staff, edit db: State, edit tx: Tx, seen: Seen<Standing>) {
  pass = access.counselor_pass(db, counselor, seen.value.apartment_id)
  decisions.change(edit db, pass, tx.now, seen, (category, _) => { category.cancel_order() })
}
