// The dialogs in which a counselor gives an order's days.
import time { Date }
import ../../share/lateness
import ../../src/decisions { Offer }
import ./layout { Field, FormButtons, FormDialog }
import ./wording

pub view PlacingForm(what: Str, offer: Offer, today: Date, on.save: Date, on.close) {
  var day: Date? = today
  live days_late = lateness.if_ordered(@day else today, offer.last_day)

  <FormDialog title="Order {what}" on.close={on.close()}>
    <form data-never-store="" on.submit={if @day is some(day) { await on.save(day) }}>
      <Field label="Placed on" name="day" type="date" value={edit @day} required/>
      if @days_late > 0 {
        <p class="alert warning" role="status">
          "It will be ready {wording.days(@days_late)} after moving day."
        </p>
      }
      <FormButtons
        submit={if @days_late > 0 { "Order it anyway" } else { "Mark as ordered" }}
        on.cancel={on.close()}
      />
    </form>
  </FormDialog>
}
