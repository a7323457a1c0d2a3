// What a child pays.
import ./units { Money }

// How an operator rounds half of an adult's price: to a multiple of `step`.
pub data Rounding { step: Step, direction: Direction }

pub type Step = Int where it >= 1
pub type Direction = up | down

pub fn price(adult: Money, rounding: Rounding) -> Money {
  claim never panics
  claim result <= adult
  claim result % rounding.step == 0 or result == adult
  claim match rounding.direction {
    :up => adult <= 2 * result < adult + 2 * rounding.step
    :down => adult - 2 * rounding.step < 2 * result <= adult
  }

  match rounding.direction {
    // Rounding a very low price up would otherwise charge a child more than an adult.
    :up => min(adult.ceil_div(2).round_up(rounding.step), adult)
    :down => adult / 2 / rounding.step * rounding.step
  }
}

// A flat fare and half of the ride's `extras`, but no more than the `adult` price, which includes
// them.
pub fn flat_price(flat_fare: Money, extras: Money, adult: Money, rounding: Rounding) -> Money {
  proved require extras <= adult

  claim result == min(flat_fare + price(extras, rounding), adult)

  // The limit comes before the sum, which might not fit otherwise.
  half = price(extras, rounding)
  min(flat_fare, adult - half) + half
}

pub proof fn keeps_order(less: Money, more: Money, rounding: Rounding) {
  require less <= more

  claim price(less, rounding) <= price(more, rounding)
}
