// The next few deadlines, beside the choices.
import locale
import time { Date }
import ../../src/deadlines { Deadline, DeadlineKind }
import ../../src/plans { Plan }
import ./wording

const shown_at_first = 4

fn notice(deadline: Deadline, today: Date) -> Text {
  days_left = time.days_between(today, deadline.day)
  time_left = if days_left == 0 { "Last day" } else { "{wording.days(days_left)} left" }
  match deadline.kind {
    :standard_applies => "Applies by default {wording.how_soon(deadline.day, today)}"
    :last_day_to_choose if deadline.may_close_early =>
      "{time_left}, unless the standard is ordered first"
    :last_day_to_choose => "{time_left} to choose"
    :last_day_to_switch => "{time_left} to switch, unless your choice is ordered first"
  }
}

pub view ComingUp(plan: Plan) {
  var shows_all = false

  <aside class="coming-up" aria-label="Coming up">
    <h2>"Coming up"</h2>
    if plan.deadlines.is_empty() { <p class="muted">"There are no more deadlines."</p> }
    <ol>
      for position, deadline in plan.deadlines key position {
        if position < shown_at_first or @shows_all {
          <DeadlineRow deadline={deadline} today={plan.today}/>
        }
      }
    </ol>
    if plan.deadlines.size > shown_at_first {
      <button class="link" on.click={@shows_all = not @shows_all}>
        if @shows_all { "Show fewer" } else { "Show all {plan.deadlines.size}" }
      </button>
    }
  </aside>
}

view DeadlineRow(deadline: Deadline, today: Date) {
  <li
    class.urgent={wording.is_soon(deadline.day, today) and deadline.kind is not :last_day_to_switch}
  >
    <div class="leaf">
      <div>{locale.month_name(deadline.day.month, short: true)}</div><b>"{deadline.day.day}"</b>
    </div>
    <div class="two-lines">
      <a href="#category-{deadline.category_id}">{deadline.option}</a>
      <small>{deadline.category}</small>
      <small class="when">{notice(deadline, today)}</small>
    </div>
  </li>
}
