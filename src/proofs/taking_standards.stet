// What only the prover needs to know about src/taking_standards.stet.
part of choices

import time { Date }
import ../category { Category }
import ../rules

// What the proofs of the rules know of the whole mutation. This says again what `are_taken` says of
// each category, in a form that starts from the row that changed, since some fail with the other.
spec fn is_all_that_changed(
  earlier: State,
  later: State,
  tx: Tx,
  user: User,
  apartment_id: Text,
  ids: Set<Text>,
) -> Bool {
  expected.may_see(earlier, user, apartment_id)
    and expected.countdown(earlier, apartment_id, tx.now) is some(dates)
    and (every key: (Text, Text) {
      identical(later.categories.row(key), earlier.categories.row(key))
        or (key.0 == apartment_id
          and earlier.saved_category(key.0, key.1) is some(was)
          and expected.is_left_to_standard(was, dates)
          and is_taken(earlier, later, key, tx.user_id, dates.today)
          and rules.is_entered(earlier, later, key, tx.user_id, tx.now))
    })
    and only_entries_added(earlier, later, apartment_id, tx.user_id, tx.now)
    and (ids.size > 0 or identical(later.history, earlier.history))
    and daily_limit.is_tallied(earlier, later, user, apartment_id, tx.now, ids.size)
}

// Whether each of `ids` that isn't in `rest` has its standard and its entry in the history, and
// neither table has changed in any other way.
spec fn are_taken(
  earlier: State,
  later: State,
  tx: Tx,
  apartment_id: Text,
  today: Date,
  ids: Set<Text>,
  rest: SpecSet<Text>,
) -> Bool {
  (every key: (Text, Text) {
    if key.0 == apartment_id and ids.has(key.1) and not rest.has(key.1) {
      is_taken(earlier, later, key, tx.user_id, today)
        and rules.is_entered(earlier, later, key, tx.user_id, tx.now)
    } else {
      identical(later.categories.row(key), earlier.categories.row(key))
    }
  })
    and only_entries_added(earlier, later, apartment_id, tx.user_id, tx.now)
    and expected.entries_added(earlier, later, apartment_id) == ids.size - rest.size()
    and (ids.size > 0 or identical(later.history, earlier.history))
}

// Whether all that has changed about the category is that this person chose its standard.
spec fn is_taken(
  earlier: State,
  later: State,
  key: (Text, Text),
  user_id: Text,
  today: Date,
) -> Bool {
  was = earlier.saved_category(key.0, key.1) else return false
  kept = later.saved_category(key.0, key.1) else return false
  later.categories.row(key)?.owner == key.0
    and kept.choice == Choice { option_id: was.standard_id, user_id, made_on: today }
    and identical(Category { ..kept, choice: none }, was)
}

spec fn only_entries_added(
  earlier: State,
  later: State,
  apartment_id: Text,
  user_id: Text,
  now: Moment,
) -> Bool {
  later.history.has_same_origin(earlier.history) and every key: (Text, Text) {
    identical(later.history.row(key), earlier.history.row(key))
      or (earlier.history.row(key) is none
        and key.0 == apartment_id
        and later.history.row(key)?.owner == apartment_id
        and later.saved_event(key.0, key.1) is some(added)
        and added.user_id == user_id
        and added.at == now)
  }
}

spec fn are_left_to_standards(
  db: State,
  apartment_id: Text,
  ids: Set<Text>,
  dates: Countdown,
) -> Bool {
  every id in ids {
    db.saved_category(apartment_id, id) is some(category)
      and expected.is_left_to_standard(category, dates)
  }
}

// Spells out what follows from the answer of `still_to_take`.
proof fn listed_ids_can_be_taken(
  db: State,
  user: User,
  now: Moment,
  apartment_id: Text,
  listed: [Standing],
  dates: Countdown,
  ids: Set<Text>,
) {
  require expected.may_see(db, user, apartment_id)
  require expected.countdown(db, apartment_id, now) == dates
  require every id: Text {
    ids.has(id) == any shown in listed {
      shown.category_id == id and expected.can_take(shown, db, apartment_id, dates)
    }
  }

  claim are_left_to_standards(db, apartment_id, ids, dates)
  claim every id in ids {
    any shown in listed {
      (shown.apartment_id, shown.category_id) == (apartment_id, id)
        and expected.is_up_to_date(shown, db, user, now)
    }
  }

  claim every shown in listed {
    if expected.can_take(shown, db, apartment_id, dates) {
      ids.has(shown.category_id)
        and shown.apartment_id == apartment_id
        and expected.category_of(db, shown)?.standard_id == shown.standard_id
    }
  }
}
