// How finely a seller can cut a box.
import json { Json }
import ./rounding { steps_up }
import ./units { Inches, Side }

// Sides are typed in hundredths, so that step allows every cut.
pub table CutStep | size: Inches | label: Str {
  hundredth       | 0.01         | "0.01 in"
  quarter_inch    | 0.25         | "¼ in"
  half_inch       | 0.5          | "½ in"
  inch            | 1            | "1 in"
}

CutStep is Json

// The cut is a whole number of steps. This is said without the sizes that the code rounds by.
pub spec fn CutStep.allows(self, cut: Inches) -> Bool {
  match self {
    :hundredth => true
    :quarter_inch => cut.units % 25 == 0
    :half_inch => cut.units % 50 == 0
    :inch => cut.units % 100 == 0
  }
}

// A cut has the range of a side, since it's never deeper than the one that it comes off.
pub fn CutStep.round_up(self, cut: Side) -> Inches {
  claim @allows(result) and result >= cut
  claim every other: Inches {
    if @allows(other) and other >= cut { other >= result }
  }

  @size * steps_up(cut.units, @size.units)
}

expect CutStep.all.map(step => step.round_up(1.01)) == [1.01, 1.25, 1.5, 2]
expect CutStep.all.all(step => step.round_up(3) == 3)
