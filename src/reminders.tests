import calls { Edit }
import server/scenarios { Checkpoint, checkpoint, kill, last_as_reply, start, wait }
import ./account { joined, signed_in }
import ./helpers { add_apartment, furnished_home }
import ./households
import ./main { play }
import ./option { Option }
import ./people { id_of }
import ./village { Village }

with scenarios

fn mail_count(since: Checkpoint, name: Str) -> Int {
  since.outgoing_calls("MAIL {name}@example.com").size
}

fn ruths_last_mail(since: Checkpoint) -> List<Text> {
  body = last_as_reply(since.outgoing_calls("MAIL ruth@example.com")).body
  body.lines().filter(line => not line.is_blank()).map(line => Text(line))
}

test "a household is reminded of the near deadlines once a week, even across a restart" {
  play(() => {
    (home, since) = (furnished_home(), checkpoint())
    wait(2h)
    expect ruths_last_mail(since) == [
      "Moving day is April 30, 2027.",
      "Carpet: the last day to choose Sage wool is March 3, 2027.",
      "Carpet: unless you choose, the standard, Oatmeal loop, applies on March 5, 2027.",
      "See your choices at https://app.example/apartments/{home.id}",
    ]

    kill()
    start([])
    wait(24h * 6 + 20h)
    expect mail_count(since, "ruth") == 1
    wait(3h)
    expect ruths_last_mail(since)[1]
      == "Carpet: Oatmeal loop hasn't been ordered, and can no longer be ready in time."
  })
}

fn set_time_zone(time_zone: Str) {
  admin = signed_in("admin")
  saved = admin.send(Server.village.get())
  _ = admin.send(Server.village.update(Edit.of(saved, Village { ..saved, time_zone })))
}

test "a reminder isn't repeated when a corrected time zone turns Monday back into Sunday" {
  play(() => {
    _ = furnished_home()
    wait(24h * 6 + 12h)  // It's now Monday morning in Auckland, and Sunday afternoon in Chicago.
    since = checkpoint()
    set_time_zone("Pacific/Auckland")
    wait(2h)
    set_time_zone("America/Chicago")
    wait(24h)
    expect mail_count(since, "ruth") == 1
  })
}

test "there's one reminder a week, however the time zone changes around Monday" {
  set_time_limit(2m)
  play(() => {
    _ = furnished_home()
    set_time_zone(each("Pacific/Kiritimati", "UTC", "Pacific/Pago_Pago"))
    wait(24h * 6)  // It's now 09:00 on Sunday in UTC.
    since = checkpoint()
    wait(each(6h, 12h, 25h, 38h))
    set_time_zone(each("Pacific/Kiritimati", "Pacific/Pago_Pago"))
    wait(48h)
    expect mail_count(since, "ruth") == 1
  })
}

test "there's no reminder when nothing needs deciding soon" {
  play(() => {
    (home, since) = (furnished_home(), checkpoint())
    home.choose("Carpet", "Quick vinyl")
    wait(2h)
    expect mail_count(since, "ruth") == 0
  })
}

test "a reminder looks two weeks ahead, and warns that a quick option may close early" {
  play(() => {
    (home, since) = (furnished_home(), checkpoint())
    home.edit_option("Carpet", "Quick vinyl", it => Option { ..it, lead_days: 46 })
    home.edit_option("Paint", "Sky blue", it => Option { ..it, lead_days: 45 })
    wait(2h)
    expect ruths_last_mail(since)[3..] == [
      "Carpet: you can choose Quick vinyl until March 15, 2027, unless the standard is ordered first.",
      "See your choices at https://app.example/apartments/{home.id}",
    ]
  })
}

test "a reminder warns that an option which takes as long as the standard may close early" {
  play(() => {
    (home, since) = (furnished_home(), checkpoint())
    home.edit_option("Carpet", "Sage wool", it => Option { ..it, lead_days: 56 })
    wait(2h)
    expect ruths_last_mail(since)[2]
      == "Carpet: you can choose Sage wool until March 5, 2027, unless the standard is ordered first."

    wait(24h * 4)  // It's now the morning of March 5.
    home.order("Carpet")
    expect home.choose("Carpet", "Sage wool") fails e and e.message.contains("already been ordered")
  })
}

test "a new date is announced, with what it makes late" {
  play(() => {
    (home, since) = (furnished_home(), checkpoint())
    home.choose("Carpet", "Sage wool")
    home.order("Carpet")
    home.cora.send(home.moving_to("2027-04-20"))
    wait(1m)
    expect ruths_last_mail(since)[..2] == [
      "Moving day is April 20, 2027.",
      "Carpet: Sage wool is still on order, but won't be ready until April 28, 2027.",
    ]
  })
}

test "a household is told when a new date makes the standard apply today" {
  play(() => {
    (home, since) = (furnished_home(), checkpoint())
    home.cora.send(home.moving_to("2027-04-26"))
    told: List<Text> = [
      "Moving day is April 26, 2027.",
      "Carpet: unless you choose, the standard, Oatmeal loop, applies on March 1, 2027.",
    ]
    wait(1m)
    expect ruths_last_mail(since)[..2] == told

    wait(2h)  // It's a Monday, so the weekly reminder follows.
    expect mail_count(since, "ruth") == 2 and ruths_last_mail(since)[..2] == told
  })
}

test "nothing is sent to an address that's only been invited, or to a disabled account" {
  play(() => {
    home = furnished_home()
    ruth_id = home.cora.send(Server.households.list(home.id))[0].id
    home.cora.send(Server.people.set_disabled(ruth_id, true))
    home.cora.send(Server.households.add(home.id, "Dana", "dana@example.com"))
    wait(1m)
    since = checkpoint()
    wait(2h)
    expect mail_count(since, "ruth") == 0 and mail_count(since, "dana") == 0
  })
}

test "reminders stop after moving day, though something is still late" {
  play(() => {
    home = furnished_home()
    home.cora.send(home.moving_to(each("2027-03-07", "2027-03-08")))
    wait(2h)
    since = checkpoint()
    wait(24h * 7)  // It's now Monday, March 8.
    expect mail_count(since, "ruth") == if home.plan().moving_day.day == 8 { 1 } else { 0 }
  })
}

test "neither a neighbor nor someone who has left the household gets its emails" {
  play(() => {
    (home, _, _) = (furnished_home(), joined("sam"), joined("dana"))
    next_door = add_apartment(home.cora, "Willow 13", "Sam Lee", "2027-05-14")
    home.cora.send(Server.households.add(next_door, "sam", "sam@example.com"))
    home.cora.send(Server.households.add(home.id, "dana", "dana@example.com"))
    home.cora.send(Server.households.remove(home.id, id_of(home.cora, "dana")))

    since = checkpoint()
    home.cora.send(home.moving_to("2027-04-20"))
    wait(2h)
    expect ["ruth", "sam", "dana"].map(name => mail_count(since, name)) == [2, 0, 0]
  })
}
