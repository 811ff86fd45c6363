// What the apartment will get, on a page that can be printed.
import icons { Icon }
import locale
import ../../src/orders { Line }
import ../../src/plans { Plan }
import ./order_table { OrderTable }

// Only the rows that are drawn get printed. A table that isn't paged draws just those in view.
const all_on_one_page = 1_000_000

pub view SummaryPanel(plan: Plan, is_counselor: Bool) {
  live lines = plan.decisions.map(decision => Line { apartment: plan.details.name, decision })

  <div class="stack">
    <div class="row">
      <p>
        "This is what the apartment will get, as things stand on {locale.date(plan.today, :long)}."
      </p>
      <button class="end" on.click={Window.print()}><Icon name={icons.printer}/>"Print"</button>
    </div>
    <OrderTable
      lines={@lines}
      label="Selected options"
      empty=""
      today={plan.today}
      currency={plan.currency}
      is_counselor={is_counselor}
      page_size={all_on_one_page}
    />
  </div>
}
