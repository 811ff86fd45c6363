// Where a counselor lists what can be chosen.
import calls
import icons { Icon }
import widgets/dialog
import widgets/menus { Menu, MenuItem }
import ../../src/catalog
import ../../src/decisions { Decision, Offer }
import ../../src/plans { Plan }
import ./option_forms { CategoryRenamer, NewCategoryForm, NewOptionForm, OptionEditor }
import ./parts { StatusBadge, Swatch }
import ./wording

pub view OptionsPanel(plan: Plan) {
  var is_adding = false

  <div class="stack">
    <div class="row">
      <p class="muted">"These options are for {plan.details.name} only."</p>
      <button class="primary end" on.click={@is_adding = true}>"Add a category"</button>
    </div>
    if plan.decisions.is_empty() {
      <p class="empty">"Begin with a category, such as carpet, paint or faucets."</p>
    }
    for decision in plan.decisions { <CategoryOptions plan={plan} decision={decision}/> }
  </div>
  if @is_adding {
    <NewCategoryForm apartment_id={plan.id} on.close={@is_adding = false}/>
  }
}

fn confirm_removal(name: Str) -> Bool {
  await dialog.confirm("Remove {name}?", accept: "Remove it", is_destructive: true)
}

view CategoryOptions(plan: Plan, decision: Decision) {
  live deciding = calls.deciding_on(decision.standing)
  var is_adding = false
  var is_renaming = false

  action remove() {
    skip if running

    if await confirm_removal(decision.name) { await Server.catalog.remove_category(@deciding.seen) }
  }

  <div class="card">
    <div class="row">
      <h2>{decision.name}</h2>
      <button
        class="end"
        aria-label="Add an option to {decision.name}"
        on.click={@is_adding = true}
      >
        "Add an option"
      </button>
      <Menu class="ghost icon" aria-label="More for {decision.name}">
        view label() { <Icon name={icons.ellipsis}/> }
        <MenuItem on.click={@is_renaming = true}>"Rename"</MenuItem>
        <MenuItem on.click={remove()}>"Remove"</MenuItem>
      </Menu>
    </div>
    <ul class="list options">
      for offer in decision.offers {
        <OptionRow plan={plan} decision={decision} offer={offer}/>
      }
    </ul>
  </div>
  if @is_adding {
    <NewOptionForm decision={decision} on.close={@is_adding = false}/>
  }
  if @is_renaming {
    <CategoryRenamer decision={decision} on.close={@is_renaming = false}/>
  }
}

view OptionRow(plan: Plan, decision: Decision, offer: Offer) {
  live deciding = calls.deciding_on(decision.standing)
  live option = offer.option
  var is_editing = false

  action remove() {
    skip if running

    if await confirm_removal(@option.name) {
      await Server.catalog.remove_option(@deciding.seen, offer.id)
    }
  }

  <li tabindex="-1">
    <Swatch option={@option}/>
    <div>
      {@option.name}
      <small>
        "{wording.price(@option.extra_cost, plan.currency)} · takes {wording.days(@option.lead_days)} · last day {wording.short_date(offer.last_day, plan.today)}"
      </small>
    </div>
    if offer.is_standard { <span class="badge">"Standard"</span> }
    if offer.id == decision.selected.id and decision.standing.stage is not :open {
      <StatusBadge decision={decision}/>
    }
    <Menu class="ghost icon" aria-label="More for {@option.name}">
      view label() { <Icon name={icons.ellipsis}/> }
      <MenuItem on.click={@is_editing = true}>"Edit"</MenuItem>
      if not offer.is_standard {
        <MenuItem on.click={Server.catalog.make_standard(@deciding.seen, offer.id)}>
          "Make it the standard"
        </MenuItem>
        <MenuItem on.click={remove()}>"Remove"</MenuItem>
      }
    </Menu>
    if @is_editing {
      <OptionEditor decision={decision} offer={offer} on.close={@is_editing = false}/>
    }
  </li>
}
