// Hardware gains mass as its design matures, so each part is budgeted with an allowance for that.
import json { Json }
import ./units { Percent }

// The least mature comes first.
pub table Maturity | label: Str  | meaning: Str {
  estimated        | "Estimated" | "A sketch, a scaling law or a guess"
  layout           | "Layout"    | "Sized from layout drawings"
  detailed         | "Detailed"  | "Calculated from finished drawings"
  existing         | "Existing"  | "Built before, with a data sheet"
  weighed          | "Weighed"   | "The flight unit has been on a scale"
}

pub data Allowances {
  estimated: Percent = 25,
  layout: Percent = 15,
  detailed: Percent = 8,
  existing: Percent = 3,
  weighed: Percent = 0,
} where estimated > layout > detailed > existing > weighed

pub Allowances is Json

pub fn Allowances.percent(self, maturity: Maturity) -> Percent {
  match maturity {
    :estimated => @estimated
    :layout => @layout
    :detailed => @detailed
    :existing => @existing
    :weighed => @weighed
  }
}

// Returns none if the allowances would no longer fall as maturity rises.
pub fn Allowances.changed(self, maturity: Maturity, percent: Percent) -> Allowances? {
  claim (result is not none) == every other: Maturity {
    (if Int(other) < Int(maturity) { @percent(other) > percent })
      and (if Int(other) > Int(maturity) { @percent(other) < percent })
  }

  claim if result is some(next) {
    every other: Maturity {
      next.percent(other) == if other == maturity { percent } else { @percent(other) }
    }
  }

  estimated = if maturity == :estimated { percent } else { @estimated }
  layout = if maturity == :layout { percent } else { @layout }
  detailed = if maturity == :detailed { percent } else { @detailed }
  existing = if maturity == :existing { percent } else { @existing }
  weighed = if maturity == :weighed { percent } else { @weighed }
  if not (estimated > layout > detailed > existing > weighed) { return none }
  Allowances { estimated, layout, detailed, existing, weighed }
}

pub proof fn less_mature_gets_more(allowances: Allowances, less: Maturity, more: Maturity) {
  claim if Int(less) < Int(more) { allowances.percent(less) > allowances.percent(more) }
}
