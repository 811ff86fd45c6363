// Draws a run of changes to one category, and checks each email against what Ruth can then do.
import server/scenarios { checkpoint, wait }
import ./choices
import ./decisions { Decision }
import ./helpers { Home, empty_home }
import ./main { play }

with scenarios

table Carpet | label: Str {
  loop_pile  | "Oatmeal loop"
  wool       | "Sage wool"
  vinyl      | "Quick vinyl"
}

// Moving day starts nine days away, so these reach either side of it.
type Days = Int where 0 <= it <= 12

type Step =
  | choose(Carpet)
  | undo_choice
  | lead_time(Carpet, Days)
  | make_standard(Carpet)
  | order(is_backdated: Bool)
  | cancel
  | promise(Days?)
  | install
  | undo_installation
  | move_in(Days)
  | next_day

type Steps = List<Step> where it.size <= 12

fn in_days(home: Home, days: Int) -> Text { "{home.plan().today.plus_days(days) else never}" }

fn take_step(home: Home, step: Step) {
  match step {
    :choose(carpet) => home.choose("Carpet", carpet.label)
    :undo_choice => home.cora.send(Server.choices.withdraw(home.seen("Carpet")))
    :lead_time(carpet, lead_days) => home.set_lead_time("Carpet", carpet.label, lead_days)
    :make_standard(carpet) => home.make_standard("Carpet", carpet.label)
    :order(is_backdated) =>
      home.order("Carpet", on: in_days(home, if is_backdated { -1 } else { 0 }))
    :cancel => home.cancel("Carpet")
    :promise(some(days)) => home.promise("Carpet", in_days(home, days))
    :promise(none) => home.promise("Carpet", none)
    :install => home.install("Carpet", in_days(home, 0))
    :undo_installation => home.undo_installation("Carpet")
    :move_in(days) => home.cora.send(home.moving_to(in_days(home, days)))
    :next_day => wait(24h, jumps: 24)
  }
}

fn is_late(decision: Decision) -> Bool {
  (decision.standing.stage is :chosen | :ordered) and decision.standing.is_late
}

// Checks that an email offers only what can be chosen, and all of that if Ruth's choice is late.
fn check_offers(mail: Str, decision: Decision) {
  is_stuck = decision.standing.stage is :chosen and decision.standing.is_late
  expect mail.contains("can switch until it's ordered") == is_stuck
  expect mail.contains("call your counselor")
    == (is_stuck and not decision.offers.any(it => it.is_in_reach))
  for offer in decision.offers {
    can_choose = offer.is_in_reach and decision.standing.ordered_on is none
    expect mail.contains("- {offer.option.name} (") == (is_stuck and can_choose)
    expect can_choose or not mail.contains("choose {offer.option.name}")
  }
}

test "a household is told of whatever a change makes late, and is offered only what fits" (
  first_choice: Carpet?,
  steps: Steps,
) {
  set_time_limit(5m)
  play(() => {
    home = empty_home()
    wait(24h * 5 + 2h, jumps: 10)  // It's now Saturday, so Monday's email isn't far off.
    home.cora.send(home.moving_to("2027-03-15"))
    home.add_category("Carpet", Carpet.all.map(it => Option {
      name: it.label,
      lead_days: 9 - Int(it),
    }))

    if first_choice is some(carpet) { home.choose("Carpet", carpet.label) }
    wait(5s)

    for step in steps {
      (was, since) = (home.decision("Carpet"), checkpoint())
      take_step(home, step) catch refusal { expect refusal.kind is :invalid }
      wait(5s)
      (plan, mails) = (home.plan(), since.outgoing_calls("MAIL ruth@example.com"))
      now = plan.decisions[0]
      for mail in mails { check_offers(mail.body, now) }

      is_news =
        now.standing.stage != was.standing.stage or now.standing.days_late > was.standing.days_late
      if plan.today > plan.moving_day {
        expect mails.is_empty()
      } else if is_late(now) and is_news and step is not :next_day {
        expect mails.size == 1 and mails[0].contains("Carpet: {now.selected.option.name}")
      }
    }
  })
}
