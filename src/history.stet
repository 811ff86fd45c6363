// Who decided what, and when, so that a household and their counselor needn't rely on memory.
import time { Date }
import server/backend { Tx, User }
import server/private_rows { Private }
import ./access { Pass }
import ./account
import ./state { Event, State }

// `action` follows the person's name, as in "chose Sage wool for Carpet".
pub fn record(edit db: State, edit tx: Tx, pass: Pass, action: Str) {
  event = Event { at: tx.now, user_id: tx.user_id, action }
  db.history.insert(pass.key(tx.new_id()), Private(pass.apartment_id(), event))
}

pub data Entry { day: Date, person: Text, action: Text }

const most_shown = 200

// The newest comes first.
export query list(user: User, db: State, apartment_id: Text) -> List<Entry> {
  access.pass(db, user, apartment_id).latest_events(db, most_shown).map(event => Entry {
    day: db.village.date_at(event.at),
    person: account.name_of(db, event.user_id),
    action: event.action,
  })
}
