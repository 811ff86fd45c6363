// One thing that a resident can choose, such as a carpet or a paint.
import json { Json }
import ./calendar { LeadDays }

pub type OptionName = Text
  where not it.is_blank() and it.char_count() <= 60, "Name the option, in up to 60 characters."

pub type Description = Text where it.char_count() <= 300, "Keep this to 300 characters."

pub type Money = Decimal(2)
pub type ExtraCost = Money where 0 <= it <= 10_000_000, "Enter an amount from 0 to 10,000,000."

pub type Color = Text
  where it.size == 7 and it.strip_prefix("#")?.parse_digits(16) is not none,
    "Enter a color such as #d8cfbf."

// How the page draws an option's swatch.
pub type Texture = plain | fabric | wood | tile | stone | metal

pub data Option {
  name: OptionName,
  lead_days: LeadDays,  // to obtain it and install it
  extra_cost: ExtraCost = 0,
  description: Description = "",
  color: Color = "#d8cfbf",
  texture: Texture = :plain,
}

// A counselor writes all of an option, and the household sees all of it.
pub Option is Json

pub fn Option.is_same_but_for_lead_time(self, other: Option) -> Bool {
  Option { ..self, lead_days: other.lead_days } == other
}
