import server/scenarios
import ./helpers { furnished_home }
import ./main { play }

with scenarios

test "each option's deadline is counted back from the apartment's moving day" {
  play(() => {
    plan = furnished_home().plan()
    expect plan.deadlines.map(it => "{it.day} {it.option}: {it.kind.name}") == [
      "2027-03-03 Sage wool: last_day_to_choose",
      "2027-03-05 Oatmeal loop: standard_applies",
      "2027-04-09 Sky blue: last_day_to_choose",
      "2027-04-20 Quick vinyl: last_day_to_choose",
      "2027-04-23 Warm white: standard_applies",
    ]
  })
}
