// Who is emailed, and when. letters.tests has what the emails say.
import calls
import server/scenarios { checkpoint, kill, start, wait, write_file }
import ./account { joined }
import ./choices
import ./helpers {
  furnished_home, mail_count, news_of, quiet_home, quiet_home_awaiting_paint, quiet_home_with_wool,
  ruths_last_mail, ruths_subjects, set_time_zone,
}
import ./households
import ./letters { can_switch, late_by, nothing_fits, oatmeal_loop, quick_vinyl, too_late }
import ./main { play }
import ./option { Option }
import ./people { id_of }

with scenarios

// For the tests of the rules.
pub fn queue_email(edit tx: Tx, user_id: Str) {
  Outbox {}.add(edit tx, user_id, QueuedEmail {
    apartment_id: "willow",
    user_id,
    occasion: :weekly,
  })
}

test "a household is reminded of the near deadlines once a week, even across a restart" {
  play(() => {
    (home, since) = (furnished_home(), checkpoint())
    wait(2h)
    expect ruths_last_mail(since) == [
      "Moving day is April 30, 2027.",
      "Carpet: the last day to choose Sage wool is March 3, 2027.",
      "Carpet: unless you choose, the standard, Oatmeal loop, applies on March 5, 2027.",
      "See your choices at https://app.example/apartments/{home.id}",
    ]

    kill()
    start([])
    wait(24h * 6 + 20h)
    expect mail_count(since, "ruth") == 1
    wait(3h)
    expect ruths_last_mail(since)[1]
      == "Carpet: Oatmeal loop hasn't been ordered, and can no longer be ready in time."
  })
}

test "a reminder isn't repeated when a corrected time zone turns Monday back into Sunday" {
  play(() => {
    _ = furnished_home()
    wait(24h * 6 + 12h)  // It's now Monday morning in Auckland, and Sunday afternoon in Chicago.
    since = checkpoint()
    set_time_zone("Pacific/Auckland")
    wait(2h)
    set_time_zone("America/Chicago")
    wait(24h)
    expect mail_count(since, "ruth") == 1
  })
}

test "there's one reminder a week, however the time zone changes around Monday" {
  set_time_limit(2m)
  play(() => {
    _ = furnished_home()
    set_time_zone(each("Pacific/Kiritimati", "UTC", "Pacific/Pago_Pago"))
    wait(24h * 6)  // It's now 09:00 on Sunday in UTC.
    since = checkpoint()
    wait(each(6h, 12h, 25h, 38h))
    set_time_zone(each("Pacific/Kiritimati", "Pacific/Pago_Pago"))
    wait(48h)
    expect mail_count(since, "ruth") == 1
  })
}

test "nothing is sent to an address that's only been invited, or to a disabled account" {
  play(() => {
    home = furnished_home()
    ruth_id = home.cora.send(Server.households.list(home.id))[0].id
    home.cora.send(Server.people.set_disabled(ruth_id, true))
    home.cora.send(Server.households.add(home.id, "Dana", "dana@example.com"))
    wait(1m)
    since = checkpoint()
    wait(2h)
    expect mail_count(since, "ruth") == 0 and mail_count(since, "dana") == 0
  })
}

test "neither a neighbor nor someone who has left the household gets its emails" {
  play(() => {
    home = furnished_home()
    _ = home.next_door().add_new_user("sam")
    _ = home.add_new_user("dana")
    home.cora.send(Server.households.remove(home.id, id_of(home.cora, "dana")))

    since = checkpoint()
    home.cora.send(home.moving_to("2027-04-20"))
    wait(2h)
    expect ["ruth", "sam", "dana"].map(name => mail_count(since, name)) == [2, 0, 0]
  })
}

// ## A standard's day that comes forward

const on_march_15 = "Paint: unless you choose, the standard, Warm white, applies on March 15, 2027."

test "a household hears at once when a longer lead time brings a standard within 14 days" {
  play(() => {
    home = quiet_home()
    expect news_of(() => home.set_lead_time("Paint", "Warm white", 45)).is_empty()
    expect news_of(() => home.set_lead_time("Paint", "Warm white", 46)) == [on_march_15]
    expect news_of(() => home.set_lead_time("Paint", "Warm white", 70)) == [too_late]
  })
}

test "a household that has chosen hears nothing of the standard's lead time" {
  play(() => {
    home = quiet_home()
    home.choose("Paint", "Sky blue")
    for days in [45, 46, 70] {
      expect news_of(() => home.set_lead_time("Paint", "Warm white", days)).is_empty()
    }
  })
}

type Cause = longer_lead_time | another_standard | new_category | undone_choice | canceled_order

test "each of a counselor's five changes is announced just when the standard's day is near or past" {
  set_time_limit(2m)
  play(() => {
    home = quiet_home()
    (days, told): (Int, List<Text>) = each(
      (45, []),
      (46, [on_march_15]),
      (60, ["Paint: unless you choose, the standard, Warm white, applies on March 1, 2027."]),
      (61, [too_late]),
    )
    expect told == match each(Cause.all) {
      :longer_lead_time => news_of(() => home.set_lead_time("Paint", "Warm white", days))
      :another_standard => {
        home.make_free("Paint", "Sky blue")
        home.make_standard("Paint", "Sky blue")
        for option in ["Sky blue", "Warm white"] { home.set_lead_time("Paint", option, days) }
        news_of(() => home.make_standard("Paint", "Warm white"))
      }
      :new_category => {
        home.rename("Paint", "Trim")
        news_of(() => home.add_category("Paint", [Option { name: "Warm white", lead_days: days }]))
      }
      :undone_choice => {
        home.choose("Paint", "Sky blue")
        home.set_lead_time("Paint", "Warm white", days)
        news_of(() => home.cora.send(Server.choices.withdraw(home.seen("Paint"))))
      }
      :canceled_order => {
        home.set_lead_time("Paint", "Warm white", 60)
        home.order("Paint")
        home.set_lead_time("Paint", "Warm white", days)
        news_of(() => home.cancel("Paint"))
      }
    }
  })
}

test "no other change to a standard that's near is announced" {
  play(() => {
    home = quiet_home()
    home.set_lead_time("Paint", "Warm white", 61)
    expect news_of(() => {
      home.set_lead_time("Paint", "Warm white", 60)
      home.set_lead_time("Paint", "Sky blue", 59)
      home.edit_option("Paint", "Warm white", it => Option { ..it, description: "Matte" })
      home.make_standard("Paint", "Warm white")
      home.choose("Paint", "Sky blue")
      home.ruth.send(Server.choices.withdraw(home.seen("Paint")))
      home.order("Paint")
    }).is_empty()

    expect news_of(() => home.set_lead_time("Paint", "Warm white", 70))
      == ["Paint: Warm white is now expected on May 10, 2027. That's 10 days after moving day."]
  })
}

test "a late standard is announced on moving day, and not after" {
  play(() => {
    home = quiet_home()
    home.cora.send(home.moving_to("2027-03-02"))
    wait(24h)
    expect news_of(() => home.set_lead_time("Paint", "Warm white", 8)) == [too_late]
    wait(24h)
    expect news_of(() => home.set_lead_time("Paint", "Warm white", 9)).is_empty()
  })
}

test "a standard is announced to the same people as the other emails" {
  play(() => {
    (home, _, _, _) = (quiet_home(), joined("sam"), joined("dana"), joined("ida"))
    for name in ["dana", "ida", "typo"] { home.add_person(name) }

    home.cora.send(Server.people.set_disabled(id_of(home.cora, "ida"), true))
    wait(1m)
    since = checkpoint()
    home.set_lead_time("Paint", "Warm white", 46)
    wait(1m)
    expect ["ruth", "dana", "sam", "ida", "typo", "cora"].map(name => mail_count(since, name))
      == [1, 1, 0, 0, 0, 0]
  })
}

test "canceling the order of an overdue standard is announced, as a choice if it was one" {
  play(() => {
    var home = quiet_home()
    is_chosen = each(false, true)
    if is_chosen { home.choose("Carpet", "Oatmeal loop") }
    home.wait_until("2027-03-08")
    home.order("Carpet", on: "2027-03-05")
    home.wait_until("2027-03-13")
    told: List<Text> = if is_chosen {
      [late_by("Carpet: Oatmeal loop", "8 days"), can_switch, quick_vinyl]
    } else {
      ["Carpet: nothing has been chosen, and the standard, Oatmeal loop, can't be ready in time."]
    }

    expect news_of(() => home.cancel("Carpet")) == told
  })
}

// ## An order whose lateness changes

const on_may_3 = "Paint: Sky blue is now expected on May 3, 2027. That's 3 days after moving day."

test "a household hears of a promise just when it changes how late the order is" {
  play(() => {
    home = quiet_home_awaiting_paint()
    expect news_of(() => home.promise("Paint", "2027-04-30")).is_empty()
    expect news_of(() => home.promise("Paint", "2027-05-03")) == [on_may_3]
    expect news_of(() => home.promise("Paint", "2027-05-03")).is_empty()
    expect news_of(() => home.set_lead_time("Paint", "Sky blue", 30)).is_empty()
    expect news_of(() => home.promise("Paint", none))
      == ["Paint: Sky blue is now expected on March 31, 2027. That's in time for moving day."]
  })
}

test "a household hears of a lead time just when it changes how late an order is" {
  play(() => {
    home = quiet_home_awaiting_paint()
    expect news_of(() => home.set_lead_time("Paint", "Sky blue", 60)).is_empty()
    expect news_of(() => home.set_lead_time("Paint", "Sky blue", 63)) == [on_may_3]
    expect news_of(() => home.set_lead_time("Paint", "Warm white", 90)).is_empty()
    expect news_of(() => home.set_lead_time("Paint", "Sky blue", 61))
      == ["Paint: Sky blue is now expected on May 1, 2027. That's 1 day after moving day."]
    home.cancel("Paint")
    expect news_of(() => home.set_lead_time("Paint", "Sky blue", 70))
      == [late_by("Paint: Sky blue", "10 days"), nothing_fits]
  })
}

test "a household hears nothing of an installed order, until undoing the mark makes it late" {
  play(() => {
    var home = quiet_home_awaiting_paint()
    home.wait_until("2027-03-10")
    expect news_of(() => {
      home.install("Paint", "2027-03-09")
      home.undo_installation("Paint")
      home.install("Paint", "2027-03-09")
      home.set_lead_time("Paint", "Sky blue", 90)
    }).is_empty()

    expect not news_of(() => home.cora.send(home.moving_to("2027-04-29")))
      .any(it => it.contains("Sky blue"))
    home.cora.send(home.moving_to("2027-04-30"))
    expect news_of(() => home.undo_installation("Paint"))
      == ["Paint: Sky blue is now expected on May 30, 2027. That's 30 days after moving day."]
  })
}

test "a later order is announced on moving day, and not after" {
  play(() => {
    var home = quiet_home_awaiting_paint()
    home.wait_until("2027-04-30")
    expect news_of(() => home.promise("Paint", "2027-05-03")) == [on_may_3]
    wait(24h)
    expect news_of(() => home.promise("Paint", "2027-05-04")).is_empty()
  })
}

// ## A choice that stops fitting

fn wool_is_late(days: Str) -> List<Text> {
  [late_by("Carpet: Sage wool", days), can_switch, oatmeal_loop, quick_vinyl]
}

test "a household hears of a lead time just when it changes how late their choice is" {
  play(() => {
    home = quiet_home_with_wool()
    expect news_of(() => home.set_lead_time("Carpet", "Sage wool", 60)).is_empty()
    expect news_of(() => home.set_lead_time("Carpet", "Sage wool", 70)) == wool_is_late("10 days")
    expect news_of(() => home.set_lead_time("Carpet", "Sage wool", 61)) == wool_is_late("1 day")
    expect news_of(() => home.set_lead_time("Carpet", "Quick vinyl", 12)).is_empty()
    expect news_of(() => home.set_lead_time("Carpet", "Sage wool", 58))
      == ["Carpet: Sage wool is in time again for moving day."]
  })
}

test "a later choice is announced on moving day, and not after" {
  play(() => {
    home = quiet_home_with_wool()
    home.cora.send(home.moving_to("2027-03-02"))
    wait(24h)
    expect news_of(() => home.set_lead_time("Carpet", "Sage wool", 70))
      == [late_by("Carpet: Sage wool", "70 days"), nothing_fits]
    wait(24h)
    expect news_of(() => home.set_lead_time("Carpet", "Sage wool", 71)).is_empty()
  })
}

// ## An order that's canceled, or placed late

test "a canceled order is announced just when it leaves the choice late" {
  play(() => {
    var home = quiet_home_with_wool()
    home.order("Carpet")
    (today, told): (Str, List<Text>) =
      each(("2027-03-03", []), ("2027-03-04", wool_is_late("1 day")))
    home.wait_until(today)
    expect news_of(() => home.cancel("Carpet")) == told
  })
}

test "the order of a choice is announced just when it's late as it's placed" {
  play(() => {
    var home = quiet_home_with_wool()
    home.order("Carpet")
    home.wait_until("2027-03-04")
    home.cancel("Carpet")
    wait(1h)
    expect news_of(() => home.order("Carpet", on: "2027-03-03")).is_empty()
    home.cancel("Carpet")
    expect news_of(() => home.order("Carpet", on: "2027-03-04"))
      == ["Carpet: Sage wool is now expected on May 1, 2027. That's 1 day after moving day."]
  })
}

test "the order of a standard is announced just when it's late as it's placed" {
  play(() => {
    var home = quiet_home()
    home.wait_until("2027-03-09")
    (dated, told): (Str, List<Text>) = each(
      ("2027-03-05", []),
      (
        "2027-03-09",
        ["Carpet: Oatmeal loop is now expected on May 4, 2027. That's 4 days after moving day."],
      ),
    )
    expect news_of(() => home.order("Carpet", on: dated)) == told
  })
}

test "placing or canceling a late order is announced on moving day, and not after" {
  play(() => {
    var home = quiet_home_with_wool()
    home.wait_until("2027-04-30")
    expect news_of(() => home.order("Carpet"))
      == ["Carpet: Sage wool is now expected on June 27, 2027. That's 58 days after moving day."]
    expect news_of(() => home.cancel("Carpet"))
      == [late_by("Carpet: Sage wool", "58 days"), nothing_fits]

    home.wait_until("2027-05-01")
    expect news_of(() => {
      for category in ["Paint", "Carpet"] { home.order(category) }
      home.cancel("Carpet")
    }).is_empty()
  })
}

// ## Emails that an earlier release left waiting

// It saved these files with the relay down, and with one email of each kind waiting for Ruth.
const saved_files = embed "../test/emails_waiting/"

test "each kind of email that an earlier release left waiting is sent" {
  play(() => {
    kill()
    for (name, bytes) in saved_files { write_file("data/{name}", bytes) }
    wait(3h)
    since = checkpoint()
    start([])
    wait(1h)
    expect ruths_subjects(since).sorted() == [
      "A new moving date for Willow 12",
      "Coming up for Willow 12",
      "News of a choice for Willow 12",
      "News of an order for Willow 12",
      "Please check your choices for Willow 12",
    ]
  })
}
