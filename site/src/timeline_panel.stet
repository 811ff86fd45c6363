// A bar for each option, from this morning to the end of moving day.
import time { Date }
import ../../src/decisions { Decision, Offer, Standing }
import ../../src/plans { Plan }
import ./parts { Swatch }
import ./wording { short_date }

pub view TimelinePanel(plan: Plan) {
  if plan.moving_day < plan.today {
    <p class="empty">"Moving day has passed."</p>
    <div class="timeline">
      for decision in plan.decisions if decision.standing.ordered_on is not none {
        <h2>{decision.name}</h2>
        <div class="line selected">
          <OptionName offer={decision.selected}/>
          <p>{progress(decision, plan.today)}</p>
        </div>
      }
    </div>
  } else {
    <div class="timeline">
      <div class="legend">
        <span><i class="bar"></i>"Time left to choose"</span>
        <span><i class="track"></i>"Time to obtain and install"</span>
        <span><i class="bar ordered"></i>"On order"</span>
        <span><i class="bar late"></i>"On order, late for moving day"</span>
      </div>
      <Axis plan={plan}/>
      for decision in plan.decisions {
        <h2>{decision.name}</h2>
        if decision.standing.ordered_on is not none {
          <OrderLine plan={plan} decision={decision}/>
        } else {
          for offer in decision.offers {
            <OfferLine plan={plan} decision={decision} offer={offer}/>
          }
        }
      }
    </div>
  }
}

// How far along the timeline `day` ends, from 0 to 100.
fn percent_at_end_of(day: Date, plan: Plan) -> Int {
  all_days = time.days_between(plan.today, plan.moving_day) + 1
  (time.days_between(plan.today, day) + 1).clamp(0, all_days) * 100 / all_days
}

view Axis(plan: Plan) {
  <div class="line axis">
    <div>
      <span>"Today, {short_date(plan.today, plan.today)}"</span>
      <span>"Moving day, {short_date(plan.moving_day, plan.today)}"</span>
    </div>
  </div>
}

view OfferLine(plan: Plan, decision: Decision, offer: Offer) {
  live day = short_date(offer.last_day, plan.today)
  live is_selected = offer.id == decision.selected.id

  <div class="line" class.selected={@is_selected}>
    <OptionName offer={offer}/>
    <div class="track" title={offer.option.name} class.bare={not offer.is_in_reach}>
      <div class="bar" style.width="{percent_at_end_of(offer.last_day, plan)}%"></div>
    </div>
    <p>
      match (@is_selected, decision.standing.stage, offer.is_in_reach) {
        (true, :chosen, true) => "Chosen, to order by {@day}"
        (true, :chosen, false) => "Chosen, was due {@day}"
        (true, _, true) => "Standard applies {@day}"
        (true, _, false) => "Standard, was due {@day}"
        (false, _, true) => "Last day {@day}"
        (false, _, false) => "Out of reach"
      }
    </p>
  </div>
}

view OrderLine(plan: Plan, decision: Decision) {
  <div class="line selected">
    <OptionName offer={decision.selected}/>
    <div class="track bare" title={decision.selected.option.name}>
      if decision.standing.stage is :ordered {
        <div
          class="bar ordered"
          class.late={decision.standing.is_late}
          style.width="{percent_at_end_of(decision.ready_day, plan)}%"
        ></div>
      }
    </div>
    <p>{progress(decision, plan.today)}</p>
  </div>
}

// Says how far an order has got.
fn progress(decision: Decision, today: Date) -> Text {
  Standing { stage, is_late, days_late, .. } = decision.standing
  day = short_date(decision.ready_day, today)
  if stage is :installed { return "Installed {day}" }
  due = if decision.is_past_due { "Past due, was due {day}" } else { "Ready {day}" }
  if is_late { "{due}, {wording.days(days_late)} late" } else { due }
}

view OptionName(offer: Offer) {
  <div class="name"><Swatch option={offer.option}/>{offer.option.name}</div>
}
