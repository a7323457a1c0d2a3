// Takes one ride from its base fare to what the rider pays for it.
import ./base_fare { BaseFare }
import ./child
import ./express { Supplement }
import ./network { Network }
import ./route { Ride }
import ./transfers { Offer }
import ./trip { Refusal, Rider }
import ./units { Money }

pub data Charge {
  operator: Text,
  from: Text,
  to: Text,
  base: BaseFare,
  discount: Money,
  supplements: List<Supplement>,
  child_reduction: Money,
  amount: Money,  // What the rider pays for this ride.
}

pub fn Charge.new(
  network: Network,
  ride: Ride,
  base: BaseFare,
  offer: Offer,
  rider: Rider,
) -> Charge {
  claim if succeeds { result.base == base and result.operator == ride.operator() }
  claim if succeeds { result.discount <= base.price }
  claim if succeeds {
    result.amount
      == base.price
        - result.discount
        + result.supplements.sum(extra => extra.price)
        - result.child_reduction
  }

  discount = offer.discount_on(base.price)
  supplements = express.supplements(network, ride)
  var adult = base.price - discount
  for extra in supplements {
    adult = adult.checked_add(extra.price) else fail Refusal.too_large
  }

  amount = match rider {
    :adult => adult
    :child => child.price(adult, network.operator(ride.operator()).child_rounding)
  }

  Charge {
    operator: ride.operator(),
    from: ride.from(),
    to: ride.to(),
    base,
    discount,
    supplements,
    child_reduction: adult - amount,
    amount,
  }
}
