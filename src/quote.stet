// The answer for a trip: what the rider pays, why, and which operators get it.
import ./charge { Charge }
import ./trip { Refusal }
import ./units { Money }

pub type Quote {
  pub readonly total: Money,
  pub readonly portions: Map<Text, Money>,  // By operator, in the order that they were ridden.
  pub readonly charges: List<Charge>,
}
  claim @total == @portions.values().sum()
  claim @total == @charges.sum(charge => charge.amount)
  claim every operator: Text {
    (@portions.get(operator) else 0) == earned(@charges, operator)
  }

spec fn earned(charges: [Charge], operator: Text) -> Int {
  charges.sum(charge => if charge.operator == operator { charge.amount } else { 0 })
}

pub fn new(charges: [Charge]) -> Quote {
  claim fails == (charges.sum(charge => charge.amount) > Int.max_value())
  claim if succeeds { result.charges == charges }

  var quote = Quote { total: 0, portions: Map(), charges: [] }
  for charge in charges { quote.add(charge) }
  quote
}

fn Quote.add(edit self, charge: Charge) {
  @total = @total.checked_add(charge.amount) else fail Refusal.too_large
  @portions.get_or_insert(charge.operator, 0) += charge.amount
  @charges.push(charge)
}
