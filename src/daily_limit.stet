// How many choices and undos a resident may make for an apartment in a day. Each adds an entry to
// its history, which is never trimmed.
import calls
import server/backend { User }
import ./access { Pass }
import ./expected
import ./state { State, Tally }

const most_per_day = 100

// Counts a resident's choices or undo, or refuses them all if today's limit hasn't room for them.
pub fn add_to_tally(edit db: State, user: User, pass: Pass, now: Moment, added: Size) {
  claim succeeds
    == (added == 0 or expected.has_choices_left(old db, user, pass.apartment_id(), now, added))
  claim if succeeds {
    is_tallied(old db, db, user, pass.apartment_id(), now, added)
  }

  if added == 0 or access.is_counselor(user) { return }

  count = match db.tallies.get(pass.key(user.id)) {
    some(tally) if db.village.date_at(tally.latest) == db.village.date_at(now) => tally.count
    else => 0
  }

  if count >= most_per_day {
    fail calls.invalid(
      "You've made {most_per_day} changes today, which is the most for one day. Please call your counselor."
    )
  }

  if count + added > most_per_day {
    fail calls.invalid(
      "That would be over {most_per_day} changes today, which is the most for one day. Please call your counselor."
    )
  }

  db.tallies.put(pass.key(user.id), Tally { latest: now, count: count + added })
}

// Whether the tallies changed by just this many for the user, and theirs is within the limit.
pub spec fn is_tallied(
  earlier: State,
  later: State,
  user: User,
  apartment_id: Text,
  now: Moment,
  added: Int,
) -> Bool {
  if added == 0 or access.is_counselor(user) { return identical(later.tallies, earlier.tallies) }
  later.tallies.differs_only_at(earlier.tallies, (apartment_id, user.id))
    and later.tallies.row((apartment_id, user.id)) is some(tally)
    and tally.latest == now
    and tally.count == expected.made_today(earlier, user, apartment_id, now) + added
    and tally.count <= 100
}
