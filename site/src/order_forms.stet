// The dialogs in which a counselor gives an order's days.
import time { Date }
import ../../share/lateness
import ../../src/decisions { Offer }
import ./layout { Field, FormButtons, FormDialog }
import ./wording

pub view PlacingForm(what: Str, offer: Offer, today: Date, on.save: Date, on.close) {
  var day: Date? = today
  live days_late =
    lateness.if_ordered(@day else today, offer.last_day, offer.option.lead_days, today)

  <FormDialog title="Order {what}" on.close={on.close()}>
    <form data-never-store="" on.submit={if @day is some(day) { await on.save(day) }}>
      <Field label="Placed on" name="day" type="date" value={edit @day} required/>
      if @days_late > 0 {
        <p class="alert warning" role="status">
          "It will be ready {wording.days(@days_late)} after moving day."
        </p>
      }
      <FormButtons
        submit={if @days_late > 0 { "Order it anyway" } else { "Mark as ordered" }}
        on.cancel={on.close()}
      />
    </form>
  </FormDialog>
}

pub view PromiseForm(what: Str, promised_for: Date?, on.save: Date?, on.close) {
  var day = promised_for

  <FormDialog title="Promise for {what}" on.close={on.close()}>
    <form data-never-store="" on.submit={if @day is not none { await on.save(@day) }}>
      <p>
        "While there's a promise, it's the day that the order is ready, whatever the lead time."
      </p>
      <Field label="Promised for" name="day" type="date" value={edit @day} required/>
      if promised_for is not none {
        <p>
          <button type="button" class="link" on.click={await on.save(none)}>
            "Clear the promise"
          </button>
        </p>
      }
      <FormButtons submit="Save" on.cancel={on.close()}/>
    </form>
  </FormDialog>
}

pub view InstallingForm(what: Str, today: Date, on.save: Date, on.close) {
  var day: Date? = today

  <FormDialog title="Installation of {what}" on.close={on.close()}>
    <form data-never-store="" on.submit={if @day is some(day) { await on.save(day) }}>
      <Field label="Installed on" name="day" type="date" value={edit @day} required/>
      <FormButtons submit="Mark as installed" on.cancel={on.close()}/>
    </form>
  </FormDialog>
}
