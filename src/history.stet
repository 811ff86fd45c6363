// Who decided what, and when, so that a household and their counselor needn't rely on memory.
import time { Date }
import server/backend { Tx, User }
import server/private_rows { Private }
import ./access { Pass }
import ./account
import ./expected
import ./state { Event, State }

// `action` follows the person's name, as in "chose Sage wool for Carpet".
pub fn record(edit db: State, edit tx: Tx, pass: Pass, action: Str) {
  event = Event { at: tx.now, user_id: tx.user_id, action }
  db.history.insert(pass.key(tx.new_id()), Private(pass.apartment_id(), event))
}

pub data Entry { key id: Text, day: Date, person: Text, action: Text }

// The newest comes first.
pub data Page { entries: List<Entry>, has_older: Bool }

const page_size = 200

// Lists the entries before the one with the id `before`, or else the latest.
export query list(user: User, db: State, apartment_id: Text, before: Text?) -> Page {
  claim succeeds == expected.may_see(db, user, apartment_id)
  claim if succeeds { expected.is_true_page(result, db, apartment_id, before) }

  events = access.pass(db, user, apartment_id).latest_events(db, before, page_size + 1)
  entries = events[..min(events.size, page_size)].map(((id, event)) => Entry {
    id,
    day: db.village.date_at(event.at),
    person: account.name_of(db, event.user_id),
    action: event.action,
  })

  Page { entries, has_older: events.size > page_size }
}
