// What each email says, and when there's nothing left to say.
import server/scenarios { checkpoint, set_peer, wait }
import ./catalog
import ./choices
import ./decisions { Decision }
import ./helpers {
  Home, edit_village, empty_home, furnished_home, mail_count, news_of, quiet_home,
  quiet_home_awaiting_paint, quiet_home_with_wool, ruths_last_mail, ruths_subjects,
}
import ./main { play }
import ./village { Village }

with scenarios

// The tests of when an email is sent expect these lines too.
pub const too_late =
  "Paint: nothing has been chosen, and the standard, Warm white, can't be ready in time."

pub fn late_by(choice: Str, days: Str) -> Text {
  "{choice} hasn't been ordered, and can no longer be ready in time. If it were ordered today, it would be {days} late."
}

pub const can_switch = "You can switch until it's ordered. These can still be ready in time:"
pub const oatmeal_loop = "- Oatmeal loop (included, until March 5, 2027)"
pub const quick_vinyl = "- Quick vinyl ($120.50, until April 20, 2027)"

pub const nothing_fits = "You can switch until it's ordered, but no other option can be ready in time. Please call your counselor."

test "each kind of email has its own subject" {
  play(() => {
    (home, since) = (quiet_home(), checkpoint())
    home.cora.send(home.moving_to("2027-04-29"))
    wait(1m)
    home.set_lead_time("Paint", "Warm white", 50)
    wait(1m)
    home.choose("Carpet", "Sage wool")
    home.set_lead_time("Carpet", "Sage wool", 70)
    wait(1m)
    home.order("Carpet")
    wait(24h * 7 + 12h)  // It's now late on Monday, March 8.
    expect ruths_subjects(since) == [
      "A new moving date for Willow 12",
      "Please check your choices for Willow 12",
      "News of a choice for Willow 12",
      "News of an order for Willow 12",
      "Coming up for Willow 12",
    ]
  })
}

// ## Monday's reminder, and a new date

test "there's no reminder when nothing needs deciding soon" {
  play(() => {
    (home, since) = (furnished_home(), checkpoint())
    home.choose("Carpet", "Quick vinyl")
    wait(2h)
    expect mail_count(since, "ruth") == 0
  })
}

test "a reminder looks two weeks ahead, and warns that a quick option may close early" {
  play(() => {
    (home, since) = (furnished_home(), checkpoint())
    home.set_lead_time("Carpet", "Quick vinyl", 46)
    home.set_lead_time("Paint", "Sky blue", 45)
    wait(2h)
    expect ruths_last_mail(since)[3..] == [
      "Carpet: you can choose Quick vinyl until March 15, 2027, unless the standard is ordered first.",
      "See your choices at https://app.example/apartments/{home.id}",
    ]
  })
}

test "a reminder warns that an option which takes as long as the standard may close early" {
  play(() => {
    (home, since) = (furnished_home(), checkpoint())
    home.set_lead_time("Carpet", "Sage wool", 56)
    wait(2h)
    expect ruths_last_mail(since)[2]
      == "Carpet: you can choose Sage wool until March 5, 2027, unless the standard is ordered first."

    wait(24h * 4)  // It's now the morning of March 5.
    home.order("Carpet")
    expect home.choose("Carpet", "Sage wool") fails e and e.message.contains("already been ordered")
  })
}

test "reminders stop after moving day, though something is still late" {
  play(() => {
    home = furnished_home()
    home.cora.send(home.moving_to(each("2027-03-07", "2027-03-08")))
    wait(2h)
    since = checkpoint()
    wait(24h * 7)  // It's now Monday, March 8.
    expect mail_count(since, "ruth") == if home.plan().moving_day.day == 8 { 1 } else { 0 }
  })
}

test "a new date is announced, with what it makes late" {
  play(() => {
    (home, since) = (furnished_home(), checkpoint())
    home.choose("Carpet", "Sage wool")
    home.order("Carpet")
    home.cora.send(home.moving_to("2027-04-20"))
    wait(1m)
    expect ruths_last_mail(since)[..2] == [
      "Moving day is April 20, 2027.",
      "Carpet: Sage wool is still on order, but won't be ready until April 28, 2027.",
    ]
  })
}

test "a household is told when a new date makes the standard apply today" {
  play(() => {
    (home, since) = (furnished_home(), checkpoint())
    home.cora.send(home.moving_to("2027-04-26"))
    told: List<Text> = [
      "Moving day is April 26, 2027.",
      "Carpet: unless you choose, the standard, Oatmeal loop, applies on March 1, 2027.",
    ]
    wait(1m)
    expect ruths_last_mail(since)[..2] == told

    wait(2h)  // It's a Monday, so the weekly reminder follows.
    expect mail_count(since, "ruth") == 2 and ruths_last_mail(since)[..2] == told
  })
}

// ## What's late

test "an email about an order that's past due doesn't give the day that has passed" {
  play(() => {
    var home = quiet_home_awaiting_paint()
    home.promise("Paint", "2027-05-03")
    home.wait_until("2027-03-23")
    expect news_of(() => home.promise("Paint", none)) == [
      "Paint: Sky blue is past due, and is expected any day now. That's in time for moving day.",
    ]
  })
}

test "the options to switch to come soonest first, with their prices in the village's currency" {
  play(() => {
    home = quiet_home_with_wool()
    edit_village(it => Village { ..it, currency: "GBP" })
    home.set_lead_time("Carpet", "Hand-tufted", 60)
    expect news_of(() => home.set_lead_time("Carpet", "Sage wool", 70))[2..] == [
      "- Hand-tufted (£2,500.00, until March 1, 2027)",
      oatmeal_loop,
      "- Quick vinyl (£120.50, until April 20, 2027)",
    ]
  })
}

test "Monday's email about a late choice offers just what still fits" {
  play(() => {
    home = quiet_home_with_wool()
    home.set_lead_time("Carpet", "Sage wool", 70)
    wait(24h * 6)
    expect news_of(() => wait(24h))
      == [late_by("Carpet: Sage wool", "17 days"), can_switch, quick_vinyl]
  })
}

test "the email about a new date offers a switch from a late choice, or advises a call" {
  play(() => {
    home = quiet_home()
    home.choose("Paint", "Sky blue")
    carpet = "Carpet: Oatmeal loop hasn't been ordered, and can no longer be ready in time."
    expect news_of(() => home.cora.send(home.moving_to("2027-03-10"))) == [
      carpet,
      late_by("Paint: Sky blue", "12 days"),
      can_switch,
      "- Warm white (included, until March 3, 2027)",
    ]
    expect news_of(() => home.cora.send(home.moving_to("2027-03-05")))
      == [carpet, late_by("Paint: Sky blue", "17 days"), nothing_fits]
  })
}

// ## News that's held up

test "news of a standard that's held up by the mail relay is sent only if it's still true" {
  play(() => {
    home = quiet_home()
    home.cora.send(home.moving_to("2027-03-22"))
    wait(1m)
    set_peer("smtp", :down)
    home.set_lead_time("Paint", "Warm white", 21)
    meanwhile = each("nothing", "choice", "removal", "moving day")
    match meanwhile {
      "choice" => home.choose("Paint", "Sky blue")
      "removal" => home.cora.send(Server.catalog.remove_category(home.seen("Paint")))
      "moving day" => home.cora.send(home.moving_to("2027-03-01"))
      else => {}
    }

    wait(24h)
    since = checkpoint()
    set_peer("smtp", :ok)
    wait(1h)
    told = since.outgoing_calls("MAIL ruth@example.com").count(mail => mail.contains(too_late))
    expect told == if meanwhile == "nothing" { 1 } else { 0 }
  })
}

test "news of an order that's held up by the mail relay is sent only if it's still on its way" {
  play(() => {
    home = quiet_home_awaiting_paint()
    set_peer("smtp", :down)
    home.promise("Paint", "2027-05-03")
    meanwhile = each("nothing", "installation", "cancellation", "moving day")
    match meanwhile {
      "installation" => home.install("Paint", "2027-03-01")
      "cancellation" => home.cancel("Paint")
      "moving day" => home.cora.send(home.moving_to("2027-03-01"))
      else => {}
    }

    wait(24h)
    since = checkpoint()
    set_peer("smtp", :ok)
    wait(1h)
    told = since.outgoing_calls("MAIL ruth@example.com").count(mail => mail.contains("Sky blue"))
    expect told == if meanwhile == "nothing" { 1 } else { 0 }
  })
}

test "news of a choice that's held up by the mail relay is dropped if it no longer applies" {
  play(() => {
    home = quiet_home_with_wool()
    set_peer("smtp", :down)
    home.set_lead_time("Carpet", "Sage wool", 70)
    meanwhile = each("nothing", "switch", "undo", "order", "moving day")
    match meanwhile {
      "switch" => home.choose("Carpet", "Oatmeal loop")
      "undo" => home.ruth.send(Server.choices.withdraw(home.seen("Carpet")))
      "order" => home.order("Carpet")
      "moving day" => home.cora.send(home.moving_to("2027-03-01"))
      else => {}
    }

    wait(if meanwhile == "moving day" { 24h } else { 1h })
    since = checkpoint()
    set_peer("smtp", :ok)
    wait(1h)
    mails = since.outgoing_calls("MAIL ruth@example.com")
    expect mails.count(mail => mail.contains("can switch"))
      == if meanwhile == "nothing" { 1 } else { 0 }
    if meanwhile is "switch" | "undo" { expect mails.is_empty() }
  })
}

test "news of a choice that's held up past an option's last day doesn't offer it" {
  play(() => {
    home = quiet_home_with_wool()
    wait(24h * 4)  // It's now March 5.
    set_peer("smtp", :down)
    home.set_lead_time("Carpet", "Sage wool", 70)
    wait(24h)
    expect news_of(() => {
      set_peer("smtp", :ok)
      wait(1h)
    }) == [late_by("Carpet: Sage wool", "15 days"), can_switch, quick_vinyl]
  })
}

// ## Drawn runs of changes
// Each email about one category is checked against what Ruth can then do.

table Carpet | label: Str {
  loop_pile  | "Oatmeal loop"
  wool       | "Sage wool"
  vinyl      | "Quick vinyl"
}

// Moving day starts nine days away, so these reach either side of it.
type Days = Int where 0 <= it <= 12

type Step =
  | choose(Carpet)
  | undo_choice
  | lead_time(Carpet, Days)
  | make_standard(Carpet)
  | order(is_backdated: Bool)
  | cancel
  | promise(Days?)
  | install
  | undo_installation
  | move_in(Days)
  | next_day

type Steps = List<Step> where it.size <= 12

fn in_days(home: Home, days: Int) -> Text { "{home.plan().today.plus_days(days) else never}" }

fn take_step(home: Home, step: Step) {
  match step {
    :choose(carpet) => home.choose("Carpet", carpet.label)
    :undo_choice => home.cora.send(Server.choices.withdraw(home.seen("Carpet")))
    :lead_time(carpet, lead_days) => home.set_lead_time("Carpet", carpet.label, lead_days)
    :make_standard(carpet) => home.make_standard("Carpet", carpet.label)
    :order(is_backdated) =>
      home.order("Carpet", on: in_days(home, if is_backdated { -1 } else { 0 }))
    :cancel => home.cancel("Carpet")
    :promise(some(days)) => home.promise("Carpet", in_days(home, days))
    :promise(none) => home.promise("Carpet", none)
    :install => home.install("Carpet", in_days(home, 0))
    :undo_installation => home.undo_installation("Carpet")
    :move_in(days) => home.cora.send(home.moving_to(in_days(home, days)))
    :next_day => wait(24h, jumps: 24)
  }
}

fn is_late(decision: Decision) -> Bool {
  (decision.standing.stage is :chosen | :ordered) and decision.standing.is_late
}

// Checks that an email offers only what can be chosen, and all of that if Ruth's choice is late.
fn check_offers(mail: Str, decision: Decision) {
  is_stuck = decision.standing.stage is :chosen and decision.standing.is_late
  expect mail.contains("can switch until it's ordered") == is_stuck
  expect mail.contains("call your counselor")
    == (is_stuck and not decision.offers.any(it => it.is_in_reach))
  for offer in decision.offers {
    can_choose = offer.is_in_reach and decision.standing.ordered_on is none
    expect mail.contains("- {offer.option.name} (") == (is_stuck and can_choose)
    expect can_choose or not mail.contains("choose {offer.option.name}")
  }
}

test "a household is told of whatever a change makes late, and is offered only what fits" (
  first_choice: Carpet?,
  steps: Steps,
) {
  set_time_limit(5m)
  play(() => {
    home = empty_home()
    wait(24h * 5 + 2h, jumps: 10)  // It's now Saturday, so Monday's email isn't far off.
    home.cora.send(home.moving_to("2027-03-15"))
    home.add_category("Carpet", Carpet.all.map(it => Option {
      name: it.label,
      lead_days: 9 - Int(it),
    }))

    if first_choice is some(carpet) { home.choose("Carpet", carpet.label) }
    wait(5s)

    for step in steps {
      (was, since) = (home.decision("Carpet"), checkpoint())
      take_step(home, step) catch refusal { expect refusal.kind is :invalid }
      wait(5s)
      (plan, mails) = (home.plan(), since.outgoing_calls("MAIL ruth@example.com"))
      now = plan.decisions[0]
      for mail in mails { check_offers(mail.body, now) }

      is_news =
        now.standing.stage != was.standing.stage or now.standing.days_late > was.standing.days_late
      if plan.today > plan.moving_day {
        expect mails.is_empty()
      } else if is_late(now) and is_news and step is not :next_day {
        expect mails.size == 1 and mails[0].contains("Carpet: {now.selected.option.name}")
      }
    }
  })
}
