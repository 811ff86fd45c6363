// The rules that every change to the saved data has to follow. State.rules names and enforces each.
import server/private_rows { Private }
import server/saved_state { Tx }
import ./roles { Role }
import ./state { State }

// A rule looks inside every apartment's rows. The claim in main.stet keeps queries from doing so.
fn opened<T>(stored: Private<T>) -> read T {
  stored.read(private_rows.read_as(stored.owner)) else panic("an owner can read their own row")
}

fn is_counselor(tx: Tx) -> Bool { tx.role >= Role.counselor.rank() }

pub fn names_are_own(before: State, after: State, tx: Tx) -> Bool {
  is_counselor(tx) or after.names.all_changes(before.names, (id, _, _) => id == tx.user_id)
}

pub fn counselors_keep_apartments(before: State, after: State, tx: Tx) -> Bool {
  is_counselor(tx)
    or (after.apartments.all_changes(before.apartments, (_, _, _) => false)
      and after.households.all_changes(before.households, (_, _, _) => false))
}

pub fn admins_keep_village(before: State, after: State, tx: Tx) -> Bool {
  tx.role >= Role.admin.rank() or after.village == before.village
}

pub fn moving_days_are_ahead(before: State, after: State, tx: Tx) -> Bool {
  today = after.village.date_at(tx.now)
  after.apartments.all_new_values(
    before.apartments,
    row => opened(row).moving_day,
    day => day >= today,
  )
}
