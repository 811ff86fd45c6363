// Where a counselor tries another moving date before changing to it.
import calls
import locale
import time { Date }
import widgets/toasts
import ../../src/effects { Effect }
import ../../src/moving_date { Impact, Preview }
import ../../src/plans { Plan }
import ./parts { Swatch }
import ./wording

table heading(effect: Effect) -> (Str, Literal) {
  :order_late       => ("Ordered, and would be late", "danger")
  :choice_late      => ("Chosen, and would no longer fit", "danger")
  :standard_late    => ("The standard would apply, and be late", "danger")
  :standard_applies => ("The standard would apply today", "warning")
  :ruled_out        => ("Ruled out", "warning")
  :back_in_time     => ("No longer late", "success")
  :back_in_reach    => ("Back in reach", "success")
}

pub view MovingDatePanel(plan: Plan) {
  var proposed: Date? = plan.moving_day
  live days_left = max(0, time.days_between(plan.today, plan.moving_day))
  live proposed_days = time.days_between(plan.today, @proposed else plan.moving_day)

  <div class="columns">
    <div class="card stack picker" data-never-store="">
      <h2>"Try another date"</h2>
      <label>"New moving date" <input type="date" value={edit @proposed}/></label>
      <input
        type="range"
        aria-label="Days from today"
        min="0"
        max={@days_left + 30}
        value={@proposed_days}
        on.input={@proposed = plan.today.plus_days(value)}
      />
      if plan.decisions.map(decision => decision.ready_day).max() is some(day)
          and day > plan.today {
        <p>
          "All that's selected could be ready by "
          <strong>{locale.date(day, :long)}</strong>
          ", if what's left were ordered today."
        </p>
      }
    </div>
    <div class="wide stack">
      if @proposed is some(day) and day != plan.moving_day {
        <PreviewOf apartment_id={plan.id} day={day}/>
      } else {
        <p class="empty">
          "Pick a date to see what it would rule out. Nothing changes until you say so."
        </p>
      }
    </div>
  </div>
}

view PreviewOf(apartment_id: Text, day: Date) {
  live latest = Server.moving_date.preview(apartment_id, day)
  live shown = calls.keep_previous(@latest)

  if @latest.failure is some(refusal) {
    <p class="alert danger">{refusal.message}</p>
  } else if @shown.value is some(preview) {
    <Consequences key={preview.new_day} preview={preview} is_stale={@shown.is_stale}/>
  }
}

view Consequences(preview: Preview, is_stale: Bool) {
  live deciding = calls.deciding_on(preview)
  live shift = time.days_between(preview.old_day, preview.new_day)

  <h2>
    "Moving {wording.days(@shift.abs())} " if @shift < 0 { "earlier" } else { "later" }
  </h2>
  if preview.impacts.is_empty() {
    <p class="alert success">"Nothing would be ruled out or late."</p>
  }
  for effect in Effect.all {
    impacts = preview.impacts.filter(impact => impact.effect == effect)
    if not impacts.is_empty() { <ImpactGroup effect={effect} impacts={impacts}/> }
  }
  <div class="row">
    <button
      class="primary"
      disabled={is_stale}
      on.click={
        await Server.moving_date.change(@deciding.seen)
        toasts.show("The moving date has been changed.", kind: :success)
      }
    >
      "Change to {locale.date(preview.new_day, :long)}"
    </button>
    <p class="muted">"Every choice and order is kept, and the household is emailed."</p>
  </div>
}

view ImpactGroup(effect: Effect, impacts: List<Impact>) {
  (title, tone) = heading(effect)

  <div class="impacts">
    <h3 class={tone}>{title}</h3>
    <ul>
      for position, impact in impacts key position {
        <li class="with-swatch">
          <Swatch option={impact.option}/>
          <div class="two-lines">{impact.option.name}<small>{impact.category}</small></div>
          if impact.days_late > 0 {
            <span class="badge danger">"{wording.days(impact.days_late)} late"</span>
          }
        </li>
      }
    </ul>
  </div>
}
