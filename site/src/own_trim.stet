// The smallest trim for a seller who has to use one carrier, whether or not it's the cheapest.
import ./cut_step { CutStep }
import ./obstacle { Obstacle, find_obstacle }
import ./parcel { Parcel }
import ./pricing { price }
import ./rate_card { RateCard }
import ./trimming { Trim, smallest_trim }

pub type OwnTrim = found(Trim) | missing(Obstacle)

pub fn find_own_trim(card: RateCard, parcel: Parcel, step: CutStep) -> OwnTrim {
  spec smallest = smallest_trim([card], parcel, step, price(card, parcel))
  claim if result is :found(trim) { smallest == trim } else { smallest is none }

  if smallest_trim([card], parcel, step, price(card, parcel)) is some(trim) { return :found(trim) }
  :missing(find_obstacle([card], parcel, step))
}
