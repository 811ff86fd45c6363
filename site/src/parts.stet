// The small pieces that an option or a category is drawn with.
import time { Date }
import ../../src/category { Stage }
import ../../src/decisions { Decision }
import ../../src/option { Option }
import ./wording

table tone(stage: Stage, is_past_due: Bool, is_late: Bool) -> Literal {
  _                      | _    | true => "danger"
  _                      | true | _    => "warning"
  :open                  | _    | _    => ""
  :defaulted             | _    | _    => "warning"
  :chosen                | _    | _    => "hue-1"
  :ordered or :installed | _    | _    => "success"
}

pub view StatusBadge(decision: Decision) {
  <span class="badge {tone(decision.standing.stage, decision.is_past_due, decision.standing.is_late)}">
    {wording.status(decision)}
  </span>
}

pub view Swatch(option: Option, ...span) {
  live rgb = option.color[1..].parse_digits(16) else 0

  <span
    class="swatch swatch-{option.texture.name}"
    style.background-color="rgb({@rgb >> 16} {(@rgb >> 8) & 255} {@rgb & 255})"
    ...
  ></span>
}

pub view DueDate(day: Date, today: Date) {
  <div class="two-lines">
    {wording.short_date(day, today)}
    <small class.soon={wording.is_soon(day, today)}>{wording.how_soon(day, today)}</small>
  </div>
}
