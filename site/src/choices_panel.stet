// The options to choose from, a category at a time.
import calls
import icons { Icon }
import ../../src/choices
import ../../src/decisions { Decision, Offer }
import ../../src/plans { Plan }
import ./coming_up { ComingUp }
import ./parts { StatusBadge, Swatch }
import ./take_standards { TakeStandards, is_paused }
import ./wording { how_soon, short_date }

pub view ChoicesPanel(plan: Plan, is_counselor: Bool) {
  <div class="choices">
    <ComingUp plan={plan}/>
    <div class="categories">
      <TakeStandards plan={plan}/>
      for decision in plan.decisions {
        <CategoryChoices plan={plan} decision={decision} is_counselor={is_counselor}/>
      }
    </div>
  </div>
}

view CategoryChoices(plan: Plan, decision: Decision, is_counselor: Bool) {
  live deciding = calls.deciding_on(decision.standing)

  <div class="category stack" id="category-{decision.id}" role="group" aria-label={decision.name}>
    <div class="row"><h2>{decision.name}</h2><StatusBadge decision={decision}/></div>
    <p class="explanation" role="status">{explanation(decision, plan)}</p>
    <ul class="offers">
      for offer in decision.offers {
        <OfferCard
          plan={plan}
          decision={decision}
          offer={offer}
          on.choose={await Server.choices.choose(@deciding.seen, offer.id)}
        />
      }
    </ul>
    if decision.standing.stage is :chosen and (decision.standard.is_in_reach or is_counselor) {
      <p>
        <button
          class="link"
          aria-label="Undo this choice of {decision.name}"
          disabled={is_paused(plan)}
          on.click={await Server.choices.withdraw(@deciding.seen)}
        >
          "Undo this choice"
        </button>
      </p>
    }
  </div>
}

// Says where a category stands, and what happens next.
fn explanation(decision: Decision, plan: Plan) -> Text {
  name = decision.selected.option.name
  last_day = short_date(decision.selected.last_day, plan.today)
  ready_day = short_date(decision.ready_day, plan.today)
  lateness = "{wording.days(decision.standing.days_late)} after moving day"
  chose = "{decision.chosen_by else ""} chose {name} on {short_date(decision.chosen_on else plan.today, plan.today)}"

  match (decision.standing.stage, decision.standing.is_late) {
    (:open, _) if plan.deadlines.any(it => it.category_id == decision.id and it.may_close_early) => "If nothing is chosen, the standard, {name}, applies on {last_day}. Once that's ordered, the other options close too."
    (:open, _) => "If nothing is chosen, the standard, {name}, applies on {last_day}."
    (:defaulted, false) => "The standard, {name}, applies from today. Until it's ordered, you can still choose anything that's in reach."
    (:defaulted, true) =>
      "The standard, {name}, applies. If it's ordered today, it will be ready {lateness}."
    (:chosen, false) => "{chose}. You can change your mind until it's ordered."
    (:chosen, true) => "{chose}, but it would now be ready {lateness}. Choose something that's in reach, or ask your counselor to order it anyway."
    (:ordered, false) if decision.is_past_due =>
      "{name} has been ordered, and was due on {ready_day}. It isn't installed yet."
    (:ordered, true) if decision.is_past_due =>
      "{name} has been ordered, and was due on {ready_day}. It isn't installed yet, {lateness}."
    (:ordered, false) => "{name} has been ordered, to be ready by {ready_day}."
    (:ordered, true) => "{name} has been ordered, to be ready by {ready_day}. That's {lateness}, and the order still stands."
    (:installed, _) => "{name} was installed on {ready_day}."
  }
}

view OfferCard(plan: Plan, decision: Decision, offer: Offer, on.choose) {
  live stage = decision.standing.stage
  live is_ordered = decision.standing.ordered_on is not none
  live is_picked = offer.id == decision.selected.id and (@stage is :chosen or @is_ordered)
  live is_closed = not @is_picked and (@is_ordered or not offer.is_in_reach)

  <li class="offer" class.picked={@is_picked} class.closed={@is_closed} tabindex="-1">
    <Swatch option={offer.option}/>
    if offer.is_standard { <span class="standard">"Standard"</span> }
    <h3>{offer.option.name}</h3>
    <p class="terms">
      "{wording.price(offer.option.extra_cost, plan.currency)} · takes {wording.days(offer.option.lead_days)}"
    </p>
    if not offer.option.description.is_blank() { <p class="muted">{offer.option.description}</p> }
    <div class="verdict">
      if @is_picked {
        <strong>
          <Icon name={icons.circle_check}/>
          match decision.standing.installed_on {
            some(day) => "Installed {short_date(day, plan.today)}"
            none if @is_ordered => "Ordered"
            none => "Chosen"
          }
        </strong>
      } else if @is_ordered {
        <p>"Not ordered"</p>
      } else if not offer.is_in_reach {
        <p>"Out of reach after {short_date(offer.last_day, plan.today)}"</p>
      } else {
        <p class.soon={wording.is_soon(offer.last_day, plan.today)}>
          "Last day {short_date(offer.last_day, plan.today)}, {how_soon(offer.last_day, plan.today)}"
        </p>
        <button
          aria-label="Choose {offer.option.name}"
          disabled={is_paused(plan)}
          on.click={await on.choose()}
        >
          "Choose"
        </button>
      }
    </div>
  </li>
}
