// Who may see what. An apartment's rows are private to it, and can only be read with a Pass.
import calls
import server/backend { Staff, User }
import server/private_rows { Private, Reader }
import ./calendar { Countdown }
import ./category { Category }
import ./expected
import ./roles { Role }
import ./state { Apartment, Event, State }

// The right to read one apartment's rows. Only this module can make one.
pub check Pass { reader: Reader }

pub fn is_counselor(user: User) -> Bool { user.role >= Role.counselor.rank() }

fn may_see(db: State, user: User, apartment_id: Str) -> Bool {
  is_counselor(user) or db.households.has((apartment_id, user.id))
}

// A stranger gets the same answer whether or not the apartment exists.
pub fn pass(db: State, user: User, apartment_id: Str) -> Pass {
  claim succeeds
    == (db.apartments.has(apartment_id)
      and (user.role >= Role.counselor.rank() or db.households.has((apartment_id, user.id))))
  claim if succeeds { result.reader.owner == apartment_id }

  if not (may_see(db, user, apartment_id) and db.apartments.has(apartment_id)) {
    fail no_such_apartment()
  }

  Pass { reader: private_rows.read_as(apartment_id) }
}

// For writing an email to someone, who isn't there to be signed in.
pub fn household_pass(db: State, user_id: Str, apartment_id: Str) -> Pass? {
  claim (result is not none) == db.households.has((apartment_id, user_id))
  claim if result is some(given) { given.reader.owner == apartment_id }

  if not db.households.has((apartment_id, user_id)) { return none }
  Pass { reader: private_rows.read_as(apartment_id) }
}

pub fn counselor_pass(db: State, counselor: Staff, apartment_id: Str) -> Pass {
  pass(db, User.of_staff(counselor), apartment_id)
}

// A pass for each apartment that the user may see.
pub fn passes(db: State, user: User) -> List<Pass> {
  claim if succeeds {
    every given in result { expected.may_see(db, user, given.apartment_id()) }
  }

  claim if succeeds {
    every id: Text {
      if expected.may_see(db, user, id) {
        any given in result { given.apartment_id() == id }
      }
    }
  }

  db.apartments.all().keys().filter(id => may_see(db, user, id)).map(id => pass(db, user, id))
}

fn no_such_apartment() -> calls.CallError { calls.not_found("We can't find that apartment.") }

pub fn Pass.apartment_id(self) -> Str { @reader.owner }

// The key of one of the apartment's rows.
pub fn Pass.key(self, id: Str) -> (Text, Text) { (@apartment_id(), id) }

// The user ids of the people who choose for the apartment.
pub fn Pass.household(self, db: State) -> List<Text> {
  db.households.all().under(@apartment_id()).keys().map(((_, user_id)) => user_id)
}

pub fn Pass.apartment(self, db: State) -> Apartment {
  @open(db.apartments.get(@apartment_id()) else fail no_such_apartment())
}

pub fn Pass.countdown(self, db: State, now: Moment) -> Countdown {
  Countdown { today: db.village.date_at(now), moving_day: @apartment(db).moving_day }
}

pub fn Pass.category(self, db: State, id: Str) -> Category {
  @open(db.categories.get(@key(id)) else fail calls.not_found("That category has been removed."))
}

// By id.
pub fn Pass.categories(self, db: State) -> Map<Text, Category> {
  claim every id, category in result {
    identical(db.saved_category(@apartment_id(), id), some(category))
  }

  claim every id: Text {
    if db.categories.row((@apartment_id(), id)) is not none { result.has(id) }
  }

  rows = db.categories.all().under(@apartment_id()).to_list()
  prove every (key, _) in rows { key.0 == @apartment_id() }
  prove every id: Text {
    if db.categories.row((@apartment_id(), id)) is not none {
      any row in rows { row.0.1 == id }
    }
  }

  Map.of(rows, ((key, row)) => (key.1, @open(row)))
}

// Each comes with its id, and ids sort in the order that things happened.
pub fn Pass.latest_events(self, db: State, before: Text?, limit: Size) -> List<(Text, Event)> {
  claim every (id, event) in result { identical(db.saved_event(@apartment_id(), id), some(event)) }
  claim every (id, _) in result { expected.is_before(id, before) }
  claim every i in 1..result.size { result[i].0 < result[i - 1].0 }
  claim every id: Text {
    if db.history.row((@apartment_id(), id)) is not none and expected.is_before(id, before) {
      (any it in result { it.0 == id })
        or (result.size == limit and every it in result { id < it.0 })
    }
  }

  var walk = db.history.all().under(@apartment_id())
  if before is some(id) { walk = walk.before(@key(id)) }
  rows = walk.reversed().limit(limit).to_list()
  prove every (key, _) in rows { key.0 == @apartment_id() }
  rows.map(((key, row)) => (key.1, @open(row)))
}

fn Pass.open<T: Copy + Owned>(self, stored: Private<T>) -> T {
  stored.read(@reader) else panic("a row belongs to the apartment that it's filed under")
}
