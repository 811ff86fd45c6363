// The counselor's forms for an apartment.
import editing { Draft }
import router
import ../../src/apartments { Details }
import ../../src/board { Overview }
import ./layout { Field, FormButtons, FormDialog }

pub view NewApartmentForm(others: List<Overview>, on.close) {
  var is_copying = false

  <FormDialog title="New apartment" on.close={on.close()}>
    <form
      on.submit={
        id = await Server.apartments.add(form)
        router.push("/apartments/{id}?tab=household")
      }
    >
      <Field label="Apartment name" name="name" placeholder="Willow 12" required autofocus/>
      <Field label="Who is moving in" name="residents" required/>
      <Field label="Moving date" name="moving_day" type="date" required/>
      <label>
        "Options to start with"
        <select name="first_options" on.change={@is_copying = value == "copy_of"}>
          <option value="typical">"A typical list, to adjust"</option>
          if not others.is_empty() {
            <option value="copy_of">"A copy of another apartment's"</option>
          }
          <option value="empty">"None"</option>
        </select>
      </label>
      if @is_copying {
        <label>
          "Apartment to copy"
          <select name="first_options.copy_of">
            for other in others {
              <option value={other.id}>"{other.name} ({other.residents})"</option>
            }
          </select>
        </label>
      }
      <FormButtons submit="Add apartment" on.cancel={on.close()}/>
    </form>
  </FormDialog>
}

pub view ApartmentEditor(id: Text, details: Details, on.close, on.remove) {
  var draft = Draft.of(details)

  <FormDialog title="Apartment details" on.close={on.close()}>
    <form
      edits={edit @draft}
      key={id}
      on.submit={
        await Server.apartments.rename(id, form)
        on.close()
      }
    >
      <Field label="Apartment name" value={edit @draft.name} required/>
      <Field label="Who is moving in" value={edit @draft.residents} required/>
      <p>
        <button type="button" class="link danger" on.click={await on.remove()}>
          "Remove this apartment"
        </button>
      </p>
      <FormButtons submit="Save" on.cancel={on.close()}/>
    </form>
  </FormDialog>
}
