// "Take the standard for the rest". This is a part of choices.stet, and not a module, since that
// gives the mutation the address that open pages call.
part of choices

import ./access { Pass }
import ./calendar { Countdown }
import ./category { Choice }

// Chooses the standard in each category that a confirmation listed, unless it has changed since.
// Returns the ids of those that got it. The store keeps a reply for a day, so this one mustn't grow
// with what was sent.
export mutation take_standards(
  user: User,
  edit db: State,
  edit tx: Tx,
  apartment_id: Text,
  listed: List<Standing>,
) -> Set<Text> {
  // It's accepted from anyone who may see the apartment, if their limit has room for the whole
  // list.
  claim if expected.may_see(old db, user, apartment_id)
      and expected.has_choices_left(old db, user, apartment_id, tx.now, listed.size) {
    succeeds
  }

  // The reply has just the categories that can get their standards, and each of them does.
  claim if succeeds {
    expected.countdown(old db, apartment_id, tx.now) is some(dates)
      and (every id: Text {
        result.has(id) == any shown in listed {
          shown.category_id == id and expected.can_take(shown, old db, apartment_id, dates)
        }
      })
      and every shown in listed {
        if expected.can_take(shown, old db, apartment_id, dates) {
          expected.category_of(db, shown)?.choice
            == Choice { option_id: shown.standard_id, user_id: tx.user_id, made_on: dates.today }
        }
      }
  }

  // The history gets one entry for each.
  claim if succeeds {
    result.size == expected.entries_added(old db, db, apartment_id)
  }

  // A category changes only if it was listed just as it stood.
  claim every key: (Text, Text) {
    identical(db.categories.row(key), (old db).categories.row(key)) or any shown in listed {
      (shown.apartment_id, shown.category_id) == key
        and expected.is_up_to_date(shown, old db, user, tx.now)
    }
  }

  // Whatever was sent, nobody loses a choice that they've made, or owes more.
  claim every key: (Text, Text) {
    (was, kept) = ((old db).saved_category(key.0, key.1), db.saved_category(key.0, key.1))
    (was?.choice is none or identical(kept, was)) and expected.owed(kept) == expected.owed(was)
  }

  // The rest is only for the prover, whose proofs of the rules can't look inside this function.
  claim tx.user_id == old tx.user_id and tx.now == old tx.now
  claim if succeeds {
    is_all_that_changed(old db, db, tx, user, apartment_id, result)
  }

  pass = access.pass(db, user, apartment_id)
  countdown = pass.countdown(db, tx.now)
  ids = still_to_take(db, pass, listed, countdown)
  proof listed_ids_can_be_taken(db, user, tx.now, apartment_id, listed, countdown, ids)
  choose_standards(edit db, edit tx, pass, ids, countdown)
  daily_limit.add_to_tally(edit db, user, pass, tx.now, ids.size)
  ids
}

// Returns the ids of the listed categories that can get their standards.
fn still_to_take(db: State, pass: Pass, listed: [Standing], countdown: Countdown) -> Set<Text> {
  spec apartment_id = Text(pass.apartment_id())
  claim succeeds and result.size <= listed.size
  claim succeeds and every id: Text {
    result.has(id) == any shown in listed {
      shown.category_id == id and expected.can_take(shown, db, apartment_id, countdown)
    }
  }

  var ids = Set<Text>()
  for done, shown in listed {
    invariant ids.size <= done
    invariant every id: Text {
      ids.has(id) == any it in listed[..done] {
        it.category_id == id and expected.can_take(it, db, apartment_id, countdown)
      }
    }

    if can_take(db, pass, shown, countdown) { ids.add(shown.category_id) }
  }

  ids
}

fn can_take(db: State, pass: Pass, shown: Standing, countdown: Countdown) -> Bool {
  claim succeeds and result == expected.can_take(shown, db, pass.apartment_id(), countdown)

  if not db.categories.has(pass.key(shown.category_id)) { return false }
  category = pass.category(db, shown.category_id)
  shown == Standing(pass, shown.category_id, category, countdown)
    and not category.is_spoken_for()
    and countdown.has_time_for(category.standard().lead_days)
}

fn choose_standards(edit db: State, edit tx: Tx, pass: Pass, ids: Set<Text>, countdown: Countdown) {
  proved require are_left_to_standards(db, pass.apartment_id(), ids, countdown)
  claim succeeds and tx.user_id == old tx.user_id and tx.now == old tx.now
  claim are_taken(old db, db, tx, pass.apartment_id(), countdown.today, ids, SpecSet<Text>())

  for id in ids {
    invariant tx.user_id == old tx.user_id and tx.now == old tx.now
    invariant are_taken(old db, db, tx, pass.apartment_id(), countdown.today, ids, _rest)

    var category = pass.category(db, id)
    category.choose(category.selected_id(), tx.user_id, countdown)
    db.put_category(pass.key(id), category)
    prove is_taken(old db, db, pass.key(id), tx.user_id, countdown.today)
    history.record(edit db, edit tx, pass, "chose {category.selection_in_words()}")
    prove rules.is_entered(old db, db, pass.key(id), tx.user_id, tx.now)
  }
}
