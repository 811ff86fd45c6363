// The button that chooses the standard wherever nothing is chosen, and its confirmation.
import locale
import widgets/toasts
import ../../src/choices
import ../../src/decisions { Decision }
import ../../src/plans { Plan }
import ./layout { FormButtons, FormDialog }
import ./parts { Swatch }
import ./wording

// This doesn't follow the plan, so what's confirmed is what was read.
data Proposal { listed: List<Decision>, too_late: List<Text> }

fn Proposal.new(plan: Plan) -> Proposal {
  undecided = plan.decisions.filter(it => it.standing.stage is :open | :defaulted)
  Proposal {
    listed: undecided.filter(it => it.standard.is_in_reach),
    too_late: undecided.filter(it => not it.standard.is_in_reach).map(it => Text(it.name)),
  }
}

// The apartment whose confirmation has just closed. It's here to outlast a change of tab.
var paused: Text? = none

// Many residents double click slowly, and the second click lands on whatever was underneath.
action pause(apartment_id: Text) {
  restart if running

  @paused = apartment_id
  await sleep(2s)
  @paused = none
}

// Nothing on the Choices tab may choose or undo while this is true.
pub fn is_paused(plan: Plan) -> Bool { @paused == plan.id }

pub view TakeStandards(plan: Plan) {
  var asked: Proposal? = none
  live current = Proposal(plan)

  fn close() {
    @asked = none
    pause(plan.id)
  }

  fn confirm(listed: List<Decision>) {
    taken = await Server.choices.take_standards(plan.id, listed.map(it => it.standing))
    close()
    announce(taken.size, listed.filter(it => not taken.has(it.id)).map(it => Text(it.name)))
  }

  if not @current.listed.is_empty() {
    // With `disabled`, this couldn't take the focus back from the confirmation.
    <button
      class="take-the-rest"
      aria-disabled={is_paused(plan)}
      on.click={if not is_paused(plan) { @asked = @current }}
    >
      "Take the standard for the rest"
    </button>
  }
  if @asked is some(proposal) {
    <Confirmation
      proposal={proposal}
      currency={plan.currency}
      on.accept={await confirm(proposal.listed)}
      on.close={close()}
    />
  }
}

view Confirmation(proposal: Proposal, currency: Str, on.accept, on.close) {
  <FormDialog title="Take the standard for the rest?" on.close={on.close()}>
    <form on.submit={await on.accept()}>
      // With the focus on a button, a long list would open scrolled to its end.
      <p tabindex="-1" autofocus>"The counselor may then order these right away."</p>
      <ul class="list" aria-label="Standards to choose">
        for decision in proposal.listed {
          option = decision.standard.option
          <li>
            <Swatch option={option}/>
            <div>{option.name}<small>{decision.name}</small></div>
            {wording.price(option.extra_cost, currency)}
          </li>
        }
      </ul>
      if not proposal.too_late.is_empty() {
        <p class="alert warning">
          "This leaves out {locale.list(proposal.too_late)}, where the standard can no longer be ready by moving day."
        </p>
      }
      <FormButtons submit="Choose these standards" on.cancel={on.close()}/>
    </form>
  </FormDialog>
}

fn announce(count: Int, names_left: [Text]) {
  chosen = "{count.with_noun("standard was", "standards were")} chosen."
  if names_left.is_empty() {
    toasts.show(chosen, kind: :success)
    return
  }

  left = if names_left.size == 1 { "was left as it is" } else { "were left as they are" }

  // There's still something to look at, so this stays until it's dismissed.
  toasts.show(
    "{chosen} {locale.list(names_left)} changed after the list was shown, and {left}.",
    kind: :warning,
    duration: 0s,
  )
}
