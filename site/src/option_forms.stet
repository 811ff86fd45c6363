// The counselor's forms for categories and options.
import editing { Draft }
import ../../src/catalog
import ../../src/decisions { Decision, Offer }
import ../../src/option { Option, Texture }
import ./layout { Field, FormButtons, FormDialog }

pub view NewCategoryForm(apartment_id: Text, on.close) {
  var draft = Draft<Option>.blank()

  <FormDialog title="New category" on.close={on.close()}>
    <form
      edits={edit @draft}
      key={apartment_id}
      on.submit={
        _ = await Server.catalog.add_category(apartment_id, form)
        on.close()
      }
    >
      <Field label="Category name" name="category_name" placeholder="Bedroom carpet" required/>
      <h3>"Its standard option"</h3>
      <OptionFields option={edit @draft}/>
      <FormButtons submit="Add category" on.cancel={on.close()}/>
    </form>
  </FormDialog>
}

pub view CategoryRenamer(decision: Decision, on.close) {
  var draft = Draft.of(decision.name)

  <FormDialog title="Rename a category" on.close={on.close()}>
    <form
      edits={edit @draft}
      key={decision.id}
      on.submit={
        await Server.catalog.rename_category(decision.standing.apartment_id, decision.id, form)
        on.close()
      }
    >
      <Field label="Category name" value={edit @draft} required/>
      <FormButtons submit="Save" on.cancel={on.close()}/>
    </form>
  </FormDialog>
}

pub view NewOptionForm(decision: Decision, on.close) {
  var draft = Draft<Option>.blank()

  <FormDialog title="New option for {decision.name}" on.close={on.close()}>
    <form
      edits={edit @draft}
      key={decision.id}
      on.submit={
        _ = await Server.catalog.add_option(decision.standing.apartment_id, decision.id, form)
        on.close()
      }
    >
      <OptionFields option={edit @draft}/>
      <FormButtons submit="Add option" on.cancel={on.close()}/>
    </form>
  </FormDialog>
}

pub view OptionEditor(decision: Decision, offer: Offer, on.close) {
  var draft = Draft.of(offer.option)

  <FormDialog title="Edit an option" on.close={on.close()}>
    <form
      edits={edit @draft}
      key={offer.id}
      on.submit={
        await Server.catalog.edit_option(
          decision.standing.apartment_id, decision.id, offer.id, form,
        )
        on.close()
      }
    >
      <OptionFields option={edit @draft}/>
      <FormButtons submit="Save" on.cancel={on.close()}/>
    </form>
  </FormDialog>
}

view OptionFields(edit option: Draft<Option>) {
  <Field label="Option name" value={edit @option.name} required/>
  <div class="field-pair">
    <Field
      label="Days to obtain and install"
      inputmode="numeric"
      value={edit @option.lead_days}
      required
    />
    <Field label="Extra cost" inputmode="decimal" value={edit @option.extra_cost} required/>
  </div>
  <Field label="Description" value={edit @option.description}/>
  <div class="field-pair">
    <Field label="Swatch color" type="color" value={edit @option.color}/>
    <label>
      "Swatch texture"
      <select value={edit @option.texture}>
        for texture in Texture.all { <option value={texture.name}>{texture.name}</option> }
      </select>
    </label>
  </div>
}
