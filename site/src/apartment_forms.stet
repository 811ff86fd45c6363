// The counselor's forms for an apartment.
import ../../src/apartments
import ./layout { Field, FormButtons, FormDialog }

pub view NewApartmentForm(on.close) {
  <FormDialog title="New apartment" on.close={on.close()}>
    <form
      on.submit={
        _ = await Server.apartments.add(form)
        on.close()
      }
    >
      <Field label="Apartment name" name="name" placeholder="Willow 12" required autofocus/>
      <Field label="Who is moving in" name="residents" required/>
      <Field label="Moving date" name="moving_day" type="date" required/>
      <FormButtons submit="Add apartment" on.cancel={on.close()}/>
    </form>
  </FormDialog>
}
