// The rules that every change to the saved data has to follow. State.rules names and enforces each.
import server/saved_state { Tx }
import ./roles { Role }
import ./state { State }

fn is_counselor(tx: Tx) -> Bool { tx.role >= Role.counselor.rank() }

pub fn names_are_own(before: State, after: State, tx: Tx) -> Bool {
  is_counselor(tx) or after.names.all_changes(before.names, (id, _, _) => id == tx.user_id)
}

pub fn counselors_keep_apartments(before: State, after: State, tx: Tx) -> Bool {
  is_counselor(tx) or after.apartments.all_changes(before.apartments, (_, _, _) => false)
}
