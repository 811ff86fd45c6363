// Everything that's shown for one apartment, as it stands today.
import time { Date }
import server/backend { Now, User }
import ./access { Pass }
import ./apartments { Details }
import ./deadlines { Deadline }
import ./decisions { Decision }
import ./expected
import ./option { Money }
import ./state { State }

pub data Plan {
  id: Text,
  details: Details,
  today: Date,
  moving_day: Date,
  decisions: List<Decision>,
  deadlines: List<Deadline>,
  extra_cost: Money,  // of all that's selected
  currency: Text,
}

pub fn Plan.new(db: State, pass: Pass, now: Moment) -> Plan {
  claim if succeeds {
    result.id == pass.apartment_id() and expected.is_true_plan(result, db, now)
  }

  (apartment, countdown) = (pass.apartment(db), pass.countdown(db, now))
  all_decisions = decisions.all(db, pass, countdown)
  Plan {
    id: pass.apartment_id(),
    details: Details(apartment),
    today: countdown.today,
    moving_day: countdown.moving_day,
    deadlines: deadlines.upcoming(all_decisions),
    extra_cost: all_decisions.sum(decision => decision.selected.option.extra_cost),
    decisions: all_decisions,
    currency: db.village.currency,
  }
}

export query get(user: User, db: State, now: Now, apartment_id: Text) -> Plan {
  claim succeeds == expected.may_see(db, user, apartment_id)
  claim if succeeds {
    result.id == apartment_id and expected.is_true_plan(result, db, now)
  }

  claim if succeeds { expected.last_days_hold(result, db) }
  claim if succeeds { expected.announces_standards(result, db) }

  plan = Plan(db, access.pass(db, user, apartment_id), now)
  proof expected.true_plans_give_fair_notice(plan, db, now)
  plan
}
