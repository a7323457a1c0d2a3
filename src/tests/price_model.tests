// Compares the library with a plain model, which walks a trip one station at a time and calls
// nothing of the library's.
import ../../fares
import ../bands { Band }
import ../base_fare { BaseFare }
import ../charge { Charge }
import ../child { Rounding }
import ../definition { Definition, Line, Operator }
import ../express { Supplement }
import ../network { Network }
import ../trip { Refusal, Trip }
import ../units { Km }
import ./helpers { must_get, outcome }
import ./made_up { for_each_trip }

// A move to the next station.
data Step {
  operator: Text,
  line: Text,
  from: Text,
  to: Text,
  meters: Int,  // It's negative toward the start of the line.
  express: Text?,
  is_covered: Bool,
}

// The pairs of neighbors that are passed between two stations, in the order of travel.
pub fn moves(line: Line, from: Text, to: Text) -> List<(Text, Text)> {
  stops = line.stations.keys().sorted_by(name => must_get(line.stations, name))
  var at = stops.find(from) else panic("no such station"), found = List<(Text, Text)>()
  end = stops.find(to) else panic("no such station")
  while at != end {
    next = at + (end - at).sign()
    found.push((stops[at], stops[next]))
    at = next
  }

  found
}

fn walk(city: Definition, trip: Trip) -> List<List<Step>> {
  var rides = List<List<Step>>(), previous_operator = ""
  for leg in trip.route {
    line = must_get(city.lines, leg.line)
    on_pass = trip.passes
      .filter(pass => pass.first_day.through(pass.last_day).has(trip.date))
      .flat_map(pass => pass.route.filter(part => part.line == leg.line))
      .flat_map(part => moves(line, part.from, part.to) + moves(line, part.to, part.from))

    if leg.left_gates_before or line.operator != previous_operator { rides.push([]) }
    previous_operator = line.operator
    for (from, to) in moves(line, leg.from, leg.to) {
      meters = must_get(line.stations, to).units - must_get(line.stations, from).units
      is_covered = on_pass.has((from, to))
      rides[rides.size - 1].push(Step {
        operator: line.operator,
        line: leg.line,
        from,
        to,
        meters,
        express: leg.express,
        is_covered,
      })
    }
  }

  rides
}

fn km_of(steps: [Step]) -> Km { Km.units(steps.sum(step => step.meters.abs())) }

fn look_up(table_name: Str, rows: [Band], km: Km) -> Int {
  passed = rows.count(band => band.up_to_km is some(end) and end < km)
  rows.get(passed)?.price else fail Refusal.beyond_bands(table_name, km)
}

fn base_of(city: Definition, ride: [Step]) -> BaseFare {
  paid = ride.filter(step => not step.is_covered)
  var base = BaseFare {
    covered_km: km_of(ride.filter(step => step.is_covered)),
    charged_km: km_of(paid),
    price: 0,
  }

  if paid.is_empty() { return base }

  operator = must_get(city.operators, ride[0].operator)
  base.price = look_up(ride[0].operator, operator.fares, km_of(paid))
  for hop in operator.short_hops {
    strays =
      hop.among is some(area) and paid.any(step => not area.has(step.from) or not area.has(step.to))
    if paid.size <= hop.up_to_stops and not strays and hop.price < base.price {
      base.price = hop.price
      base.short_hop = hop.name
    }
  }

  base
}

fn needs_another_train(step: Step, next: Step) -> Bool {
  next.express != step.express
    or next.from != step.to
    or (step.line == next.line and step.meters * next.meters < 0)
}

fn supplements_of(city: Definition, ride: [Step]) -> List<Supplement> {
  var found = List<Supplement>(), aboard = List<Step>()
  for at, step in ride {
    name = step.express else continue
    service = must_get(must_get(city.operators, step.operator).expresses, name)
    if not service.lines.has(step.line) { fail Refusal.no_express(name, step.line) }
    aboard.push(step)
    if at + 1 == ride.size or needs_another_train(step, ride[at + 1]) {
      km = km_of(aboard)
      found.push(Supplement { express: name, km, price: look_up(name, service.supplements, km) })
      aboard.clear()
    }
  }

  found
}

// What the operators before and after a change each give.
fn shares_at(city: Definition, off: Step, on: Step) -> (Int, Int) {
  var best = (0, 0)
  if off.operator == on.operator { return best }
  for discount in city.transfer_discounts {
    first = discount.shares.get(off.operator) else continue
    second = discount.shares.get(on.operator) else continue
    if discount.at is some(stations)
        and not stations.any(name => name == off.to or name == on.from) {
      continue
    }

    if first + second > best.0 + best.1 { best = (first, second) }
  }

  best
}

fn child_price(adult: Int, rounding: Rounding) -> Int {
  var half = 0
  while 2 * half < adult { half += rounding.step }
  if rounding.direction == :down and 2 * half > adult { half -= rounding.step }
  min(half, adult)
}

fn childs_fare(operator: Operator, ride: [Step], supplements: [Supplement], adult: Int) -> Int {
  flat_fare = operator.child_flat_fare else return child_price(adult, operator.child_rounding)
  var due = child_price(supplements.sum(extra => extra.price), operator.child_rounding)
  if ride.any(step => not step.is_covered) { due += flat_fare }
  min(due, adult)
}

pub fn charges_of(city: Definition, trip: Trip) -> List<Charge> {
  rides = walk(city, trip)
  bases = rides.map(ride => base_of(city, ride))
  var offered = List.filled(rides.size, 0)
  for at in 1..rides.size {
    (first, second) = shares_at(city, rides[at - 1][rides[at - 1].size - 1], rides[at][0])
    offered[at - 1] += first
    offered[at] += second
  }

  List.filled_by(rides.size, at => {
    ride = rides[at]
    base = bases[at]
    discounted = max(base.price - offered[at], 0)
    supplements = supplements_of(city, ride)
    adult = discounted + supplements.sum(extra => extra.price)
    operator = must_get(city.operators, ride[0].operator)
    amount = if trip.rider == :child {
      childs_fare(operator, ride, supplements, adult)
    } else {
      adult
    }

    Charge {
      operator: ride[0].operator,
      from: ride[0].from,
      to: ride[ride.size - 1].to,
      base,
      discount: base.price - discounted,
      supplements,
      child_reduction: adult - amount,
      amount,
    }
  })
}

fn total_of(charges: [Charge]) -> Int { charges.sum(charge => charge.amount) }

fn kind_of_flat_ride(charge: Charge) -> Text {
  service = if charge.supplements.is_empty() { "local" } else { "express" }
  if charge.base.charged_km == 0 { return "covered {service}" }
  if charge.child_reduction == 0 { "limited {service}" } else { "reduced {service}" }
}

test "the library agrees with the model" {
  var priced = 0, too_far = 0, off_express = 0, covered_and_discounted = 0
  var flat_rides = Map<Text, Int>()
  for seed in 0..400 {
    for_each_trip(u64(seed), (city, trip) => {
      charges = charges_of(city, trip) catch refusal {
        expect outcome(Network.new(city), trip) == :refused(refusal)
        if refusal is :beyond_bands(_, _) { too_far += 1 } else { off_express += 1 }
        return
      }

      priced += 1
      if charges.any(charge => charge.base.charged_km == 0)
          and charges.any(charge => charge.discount > 0) {
        covered_and_discounted += 1
      }

      for charge in charges {
        if trip.rider == :child
            and must_get(city.operators, charge.operator).child_flat_fare is not none {
          flat_rides.increment(kind_of_flat_ride(charge))
        }
      }

      var portions = Map<Text, Int>()
      for charge in charges { portions.get_or_insert(charge.operator, 0) += charge.amount }

      quote = fares.price(Network.new(city), trip)
      expect quote.charges == charges
      expect quote.portions.map((name, amount) => (name, Int(amount)))
        == portions.map((name, amount) => (name, amount))
      expect quote.total == total_of(charges)
    })
  }

  expect priced >= 6000 and too_far >= 100 and off_express >= 100
  expect covered_and_discounted >= 100
  expect flat_rides.size == 6 and flat_rides.all((_, count) => count >= 30)
}
