// A line for each apartment, to show a counselor which ones need attention.
import fields
import time { Date }
import server/backend { Now, Request, User }
import ./access { Pass }
import ./expected
import ./household_mail
import ./plans { Plan }
import ./state { database, State }

pub data Overview {
  key id: Text,
  name: Text,
  residents: Text,
  moving_day: Date,
  next_deadline: Date?,
  to_choose: Int,
  to_order: Int,
  ordered: Int,  // and not yet installed
  installed: Int,
  late: Int,
  has_household: Bool,
}

pub Overview is fields.Fields

// The apartments that the user may see, with the first to move in first.
export query list(user: User, db: State, now: Now) -> List<Overview> {
  claim if succeeds {
    every it in result {
      expected.may_see(db, user, it.id) and expected.is_true_overview(it, db, now)
    }
  }

  claim if succeeds {
    every id: Text {
      if expected.may_see(db, user, id) {
        any it in result { it.id == id }
      }
    }
  }

  access.passes(db, user).map(pass => Overview(db, pass, now)).sorted_by(it => it.moving_day)
}

fn Overview.new(db: State, pass: Pass, now: Moment) -> Overview {
  claim if succeeds {
    result.id == pass.apartment_id() and expected.is_true_overview(result, db, now)
  }

  plan = Plan(db, pass, now)
  standings = plan.decisions.map(decision => decision.standing)
  Overview {
    id: plan.id,
    name: plan.details.name,
    residents: plan.details.residents,
    moving_day: plan.moving_day,
    next_deadline: next_deadline(plan),
    to_choose: standings.count(it => it.stage is :open),
    to_order: standings.count(it => it.stage is :chosen | :defaulted),
    ordered: standings.count(it => it.stage is :ordered),
    installed: standings.count(it => it.stage is :installed),
    late: standings.count(it => it.is_late),
    has_household: not pass.household(db).is_empty(),
  }
}

// The household's next deadline, or the counselor's own for ordering a choice if that's sooner.
fn next_deadline(plan: Plan) -> Date? {
  claim expected.is_next_deadline(result, plan)

  to_choose = plan.deadlines.filter(it => it.kind is not :last_day_to_switch).map(it => it.day)
  to_order = plan.decisions
    .filter(it => it.standing.stage is :chosen and it.selected.last_day >= plan.today)
    .map(it => it.selected.last_day)
  (to_choose + to_order).min()
}

// The ids of the user's apartments whose households have people, none of whom gets emails. This is
// apart from `list`, since a query that takes `db` can't look at the accounts.
export query unreached(user: User, request: Request) -> List<Text> {
  accounts = database.members()
  database.read(request, db => access.passes(db, user).filter_map(pass => {
    household = pass.household(db)
    is_reached = household.any(id => household_mail.address_of(accounts, id) is not none)
    if household.is_empty() or is_reached { none } else { some(Text(pass.apartment_id())) }
  }))
}
