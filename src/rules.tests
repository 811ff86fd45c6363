// These tests break each rule on purpose. The mutations never do, so nothing else would notice if
// one were weakened.
import server/saved_state
import ./helpers { day }
import ./state { Apartment }

fn willow(moving_day: Str = "2027-04-30") -> Apartment {
  Apartment { name: "Willow 12", residents: "Ruth", moving_day: day(moving_day) }
}

fn sample_state() -> State {
  var sample = State {}
  sample.put_apartment("willow", willow())
  sample
}

// Returns the rule that Ruth would break by making this edit on March 1, if she had this role.
fn broken_by(role: Role, make_edit: fn(edit State)) -> Text? {
  before = sample_state()
  var after = copy before
  var tx = saved_state.fake_tx("ruth", day("2027-03-01").start_of_day(), role.rank())
  make_edit(edit after)
  saved_state.run_rules(before, after, edit tx)
  tx.broken_rule.map(rule => "{rule.text()}")
}

test "only a counselor sets someone else's name" {
  expect broken_by(:resident, db => db.names.put("ruth", "Ruth")) is none
  expect broken_by(:counselor, db => db.names.put("sam", "Sam")) is none
  expect broken_by(:resident, db => db.names.put("sam", "Sam"))
    == "only a counselor sets someone else's name"
}

test "only a counselor changes an apartment or its household" {
  rule = "only a counselor changes an apartment or its household"
  expect broken_by(:counselor, db => db.put_apartment("willow", willow("2027-06-01"))) is none
  expect broken_by(:resident, db => db.put_apartment("willow", willow("2027-06-01"))) == rule
  expect broken_by(:resident, db => db.put_apartment("birch", willow())) == rule
  expect broken_by(:resident, db => db.households.put(("willow", "sam"), Moment.epoch())) == rule
}

test "only an admin changes the settings" {
  expect broken_by(:admin, db => db.village.phone = "555 0100") is none
  expect broken_by(:counselor, db => db.village.phone = "555 0100")
    == "only an admin changes the settings"
}

test "a moving date is never set in the past" {
  id = each("willow", "birch")
  expect broken_by(:counselor, db => db.put_apartment(id, willow("2027-03-01"))) is none
  expect broken_by(:counselor, db => db.put_apartment(id, willow("2027-02-28")))
    == "a moving date is never set in the past"
}
