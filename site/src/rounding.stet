// The two ways in which a carrier rounds. Each gives a whole number of steps.

// The fewest steps that cover the amount.
pub fn steps_up(amount: Int, step: Int) -> Int {
  require amount >= 0 and step > 0
  claim 0 <= result <= amount
  claim amount <= result * step < amount + step

  (amount + step - 1) / step
}

// The number of steps that's closest to the amount. Half a step goes up.
pub fn steps_nearest(amount: Int, step: Int) -> Int {
  require amount >= 0 and step > 0
  claim result >= 0
  claim 2 * amount - step < 2 * result * step <= 2 * amount + step

  (2 * amount + step) / (2 * step)
}

expect [0, 1, 50, 51].map(amount => steps_up(amount, 50)) == [0, 1, 1, 2]
expect [49, 50, 149, 150].map(amount => steps_nearest(amount, 100)) == [0, 1, 1, 2]
