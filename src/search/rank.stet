// The order in which a journey's routes are preferred.
import ../trip { Leg }
import ../units { Money }

pub data Rank {
  fare: Money?,  // A route that has no price comes after all that have one.
  legs: Int,
  meters: i128,  // Each leg's distance fits in a Km, but their sum may not.
  route: List<Leg>,
}

pub fn Rank.beats(self, other: Rank) -> Bool {
  claim if result { is_no_dearer(@fare, other.fare) } else { is_no_dearer(other.fare, @fare) }

  if @fare != other.fare { return is_no_dearer(@fare, other.fare) }
  if @legs != other.legs { return @legs < other.legs }
  if @meters != other.meters { return @meters < other.meters }
  @names() < other.names()
}

pub fn is_no_dearer(fare: Money?, other: Money?) -> Bool {
  most = other else return true
  fare is some(amount) and amount <= most
}

fn Rank.names(self) -> List<(Text, Text, Text)> { @route.map(leg => (leg.line, leg.from, leg.to)) }
