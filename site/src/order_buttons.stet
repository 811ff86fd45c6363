// The steps that a counselor can take with one line of a table of orders.
import calls
import icons { Icon }
import time { Date }
import widgets/dialog
import widgets/menus { Menu, MenuItem }
import widgets/toasts
import ../../src/decisions { Decision }
import ../../src/orders
import ./order_forms { InstallingForm, PlacingForm, PromiseForm }

type Step = placing | promising | installing

pub view OrderButtons(decision: Decision, apartment: Text, today: Date) {
  var step: Step? = none
  live deciding = calls.deciding_on(decision.standing)
  live what = "{decision.selected.option.name} for {apartment}"

  fn place_order(day: Date) {
    done = "{@what} is marked as ordered."
    await Server.orders.place(@deciding.seen, day)
    @step = none
    toasts.show(done, kind: :success)
  }

  fn promise(day: Date?) {
    await Server.orders.promise(@deciding.seen, day)
    @step = none
  }

  fn install(day: Date) {
    done = "{@what} is marked as installed."
    await Server.orders.install(@deciding.seen, day)
    @step = none
    toasts.show(done, kind: :success)
  }

  action cancel_order() {
    skip if running

    detail = "The household will be able to choose again. Remember to tell the supplier."
    if await dialog.confirm(
      "Cancel {@what}?",
      detail: detail,
      accept: "Cancel the order",
      decline: "Keep it",
      is_destructive: true,
    ) {
      await Server.orders.cancel(@deciding.seen)
    }
  }

  match decision.standing.stage {
    :open => {}
    :chosen | :defaulted => <button aria-label="Mark ordered: {@what}" on.click={@step = :placing}>
      "Mark ordered"
    </button>
    :ordered => <div class="row steps">
      <button aria-label="Mark installed: {@what}" on.click={@step = :installing}>
        "Mark installed"
      </button>
      <Menu class="ghost icon" aria-label="More for {@what}">
        view label() { <Icon name={icons.ellipsis}/> }
        <MenuItem on.click={@step = :promising}>"Supplier's promise"</MenuItem>
        <MenuItem on.click={cancel_order()}>"Cancel order"</MenuItem>
      </Menu>
    </div>
    :installed => <button
      class="ghost"
      aria-label="Undo installed: {@what}"
      on.click={await Server.orders.undo_installation(@deciding.seen)}
    >
      "Undo installed"
    </button>
  }
  match @step {
    none => {}
    some(:placing) => <PlacingForm
      what={@what}
      offer={decision.selected}
      today={today}
      on.save={await place_order(value)}
      on.close={@step = none}
    />
    some(:promising) => <PromiseForm
      what={@what}
      promised_for={decision.standing.promised_for}
      on.save={await promise(value)}
      on.close={@step = none}
    />
    some(:installing) => <InstallingForm
      what={@what}
      today={today}
      on.save={await install(value)}
      on.close={@step = none}
    />
  }
}
