// The order in which a journey's routes are preferred.
import ../trip { Leg }
import ../units { Money }

// What a whole route is judged by, apart from its names.
pub data Score {
  fare: Money?,
  legs: Int,
  meters: i128,  // Each leg's distance fits in a Km, but their sum may not.
}

// The lowest key wins. A route that has no price comes after all that have one.
pub fn Score.key(self) -> (Bool, Money, Int, i128) { (@fare is none, @fare else 0, @legs, @meters) }

// A whole route, and its own score.
pub data Rank { route: List<Leg>, score: Score }

// The first legs of a route, and a score that no whole route that begins with them can beat.
pub data Hope { start: List<Leg>, score: Score }

pub fn Rank.beats(self, other: Rank) -> Bool {
  comes_first(@score, @route, other.score, other.route)
}

pub fn Hope.beats(self, other: Hope) -> Bool {
  comes_first(@score, @start, other.score, other.start)
}

// A start's names sort no later than those of any route that begins with it. So if this is false,
// none of those routes can win, even on a tie.
pub fn Hope.could_beat(self, best: Rank) -> Bool {
  comes_first(@score, @start, best.score, best.route)
}

fn comes_first(score: Score, legs: [Leg], other: Score, other_legs: [Leg]) -> Bool {
  claim if result {
    is_no_dearer(score.fare, other.fare)
  } else {
    is_no_dearer(other.fare, score.fare)
  }

  if score != other { return score.key() < other.key() }
  names_of(legs) < names_of(other_legs)
}

fn names_of(legs: [Leg]) -> List<(Text, Text, Text)> {
  legs.map(leg => (leg.line, leg.from, leg.to))
}

pub spec fn is_no_dearer(fare: Money?, other: Money?) -> Bool {
  most = other else return true
  fare is some(amount) and amount <= most
}
