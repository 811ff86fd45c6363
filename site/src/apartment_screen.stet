// One apartment: its moving day, and a tab for each thing that there is to see or do.
import calls
import icons { Icon }
import locale
import router
import widgets/dialog
import widgets/tabs
import ../../src/account
import ../../src/apartments { Contents }
import ../../src/plans { Plan }
import ../../src/village
import ./apartment_forms { ApartmentEditor }
import ./choices_panel { ChoicesPanel }
import ./history_panel { HistoryPanel }
import ./household_panel { HouseholdPanel }
import ./layout { Shell }
import ./moving_date_panel { MovingDatePanel }
import ./options_panel { OptionsPanel }
import ./summary_panel { SummaryPanel }
import ./timeline_panel { TimelinePanel }
import ./wording

table Tab     | label: Str    | is_for_residents: Bool {
  choices     | "Choices"     | true
  timeline    | "Timeline"    | true
  summary     | "Summary"     | true
  options     | "Options"     | false
  moving_date | "Moving date" | false
  household   | "Household"   | true
  history     | "History"     | true
}

view ApartmentScreen(id: Text, edit tab: Tab = :choices) at "/apartments/{id}" in Shell {
  live plan = await Server.plans.get(id)
  live is_counselor = await Server.account.is_counselor()
  live settings = await Server.village.get()
  live offered = Tab.all.filter(it => it.is_for_residents or @is_counselor)
  live shown = if @offered.has(@tab) { @tab } else { Tab.choices }

  <title>{@plan.details.name}</title>
  <Banner plan={@plan} is_counselor={@is_counselor}/>
  <LateAlert plan={@plan}/>
  <tabs.Tabs
    id="apartment"
    aria-label="This apartment"
    items={@offered}
    selected={@shown}
    on.select={@tab = value}
  >
    view label(item) { {item.label} }
  </tabs.Tabs>
  <tabs.Panel id="apartment">
    match @shown {
      :options => <OptionsPanel plan={@plan}/>
      :moving_date => <MovingDatePanel plan={@plan}/>
      :household => <HouseholdPanel apartment_id={id} is_counselor={@is_counselor}/>
      :history => <HistoryPanel apartment_id={id}/>
      _ if @plan.decisions.is_empty() => <p class="empty">
        "The counselor hasn't listed any options yet."
      </p>
      :choices => <ChoicesPanel plan={@plan} is_counselor={@is_counselor}/>
      :timeline => <TimelinePanel plan={@plan}/>
      :summary => <SummaryPanel plan={@plan} is_counselor={@is_counselor}/>
    }
  </tabs.Panel>
  if not (@is_counselor or @settings.phone.is_blank()) {
    <p class="muted">"Questions? Call your move-in counselor on {@settings.phone}."</p>
  }
}

view Banner(plan: Plan, is_counselor: Bool) {
  var is_editing = false
  live open_count = plan.decisions.count(decision => decision.standing.stage is :open)
  live ordered_count = plan.decisions.count(decision => decision.standing.stage is :ordered)
  live installed_count = plan.decisions.count(decision => decision.standing.stage is :installed)
  live deciding = calls.deciding_on(Contents {
    details: plan.details,
    moving_day: plan.moving_day,
    standings: plan.decisions.map(decision => decision.standing),
  })

  fn remove() {
    detail = "Its options, choices and history will be gone for good."
    if await dialog.confirm(
      "Remove {plan.details.name}?",
      detail: detail,
      accept: "Remove",
      is_destructive: true,
    ) {
      await Server.apartments.remove(plan.id, @deciding.seen)
      router.replace("/")
    }
  }

  <div class="banner">
    <div class="row">
      <hgroup><h1>{plan.details.name}</h1><p>{plan.details.residents}</p></hgroup>
      if is_counselor {
        <button class="ghost icon" aria-label="Edit apartment" on.click={@is_editing = true}>
          <Icon name={icons.pencil}/>
        </button>
      }
    </div>
    <dl>
      <div>
        <dt>"Moving day"</dt>
        <dd>{locale.date(plan.moving_day, :long)}</dd>
        <dd>
          "{locale.date(plan.moving_day, :weekday)}, {wording.how_soon(plan.moving_day, plan.today)}"
        </dd>
      </div>
      <div>
        <dt>"Still to choose"</dt>
        <dd>"{@open_count} of {plan.decisions.size}"</dd>
        <dd>
          "{@ordered_count} ordered" if @installed_count > 0 { ", {@installed_count} installed" }
        </dd>
      </div>
      <div>
        <dt>"Extra cost"</dt>
        <dd>{locale.money(plan.extra_cost, plan.currency)}</dd>
        <dd>"as things stand"</dd>
      </div>
    </dl>
  </div>
  if @is_editing {
    <ApartmentEditor
      id={plan.id}
      details={plan.details}
      on.close={@is_editing = false}
      on.remove={await remove()}
    />
  }
}

view LateAlert(plan: Plan) {
  live late = plan.decisions
    .filter(it => it.standing.is_late)
    .map(it => "{it.selected.option.name} ({it.name})")

  if not @late.is_empty() {
    <p class="alert danger">"Late for moving day: {locale.list(@late)}."</p>
  }
}
