// Who decided what, and when, so that a household and their counselor needn't rely on memory.
import time { Date }
import server/backend { Tx, User }
import server/private_rows { Private }
import ./access { Pass }
import ./account
import ./expected
import ./state { Event, State }

// `action` follows the person's name, as in "chose Sage wool for Carpet".
// Returns the entry's key, which the proofs of the rules need.
pub fn record(edit db: State, edit tx: Tx, pass: Pass, action: Str) -> ignorable (Text, Text) {
  claim tx.user_id == old tx.user_id and tx.now == old tx.now
  claim db.history.differs_only_at(old db.history, result) and (old db).history.row(result) is none
  claim result.0 == pass.apartment_id()
  claim identical(
    db.history.row(result),
    some(Private(result.0, Event { at: tx.now, user_id: tx.user_id, action })),
  )

  claim every key: (Text, Text) {
    identical(db.history.row(key), (old db).history.row(key))
      or (db.saved_event(key.0, key.1) is some(added)
        and added.user_id == tx.user_id
        and added.at == tx.now)
  }

  (key, event) = (pass.key(tx.new_id()), Event { at: tx.now, user_id: tx.user_id, action })
  db.history.insert(key, Private(pass.apartment_id(), event))
  key
}

pub data Entry { key id: Text, day: Date, person: Text, action: Text }

// The newest comes first.
pub data Page { entries: List<Entry>, has_older: Bool }

const page_size = 200

// Lists the entries before the one with the id `before`, or else the latest.
export query list(user: User, db: State, apartment_id: Text, before: Text?) -> Page {
  claim succeeds == expected.may_see(db, user, apartment_id)
  claim if succeeds { expected.is_true_page(result, db, apartment_id, before) }

  events = access.pass(db, user, apartment_id).latest_events(db, before, page_size + 1)
  entries = events[..min(events.size, page_size)].map(((id, event)) => Entry {
    id,
    day: db.village.date_at(event.at),
    person: account.name_of(db, event.user_id),
    action: event.action,
  })

  Page { entries, has_older: events.size > page_size }
}
