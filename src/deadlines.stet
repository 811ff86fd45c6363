// What's about to slip out of reach, and when each standard applies.
import time { Date }
import ./category { Stage }
import ./decisions { Decision }
import ./expected

pub type DeadlineKind = standard_applies | last_day_to_choose | last_day_to_switch

pub data Deadline {
  day: Date,
  kind: DeadlineKind,
  category_id: Text,
  category: Text,
  option_id: Text,
  option: Text,
  may_close_early: Bool,  // because something else can be ordered before this day is over
}

// The deadlines from today on, with the nearest first.
pub fn upcoming(decisions: [Decision]) -> List<Deadline> {
  claim expected.are_all_deadlines(result, decisions)

  decisions.flat_map(of_decision).sorted_by(deadline => (deadline.day, Int(deadline.kind)))
}

fn of_decision(decision: Decision) -> List<Deadline> {
  claim every it in result {
    any offer in decision.offers { expected.deadline(decision, offer) == it }
  }

  claim every offer in decision.offers {
    if expected.deadline(decision, offer) is some(it) { result.has(it) }
  }

  decision.offers.filter(offer => offer.is_in_reach).filter_map(offer => {
    kind = try kind_for(decision.standing.stage, is_selected: offer.id == decision.selected.id)
    some(Deadline {
      day: offer.last_day,
      kind,
      category_id: decision.id,
      category: decision.name,
      option_id: offer.id,
      option: offer.option.name,
      may_close_early: match kind {
        :standard_applies => false
        :last_day_to_choose => offer.last_day >= decision.standard.last_day
        :last_day_to_switch => true
      },
    })
  })
}

// What an option's last day means to the resident. It means nothing if they have chosen it, or if
// an order has settled the category.
table kind_for(stage: Stage, is_selected: Bool) -> DeadlineKind? {
  :ordered or :installed | _     => none
  :chosen                | true  => none
  _                      | true  => :standard_applies
  :chosen                | false => :last_day_to_switch
  _                      | false => :last_day_to_choose
}
