// Proves that neither showing a pass nor being a child raises the fare for a trip.
part of fares

import ./base_fare
import ./charge

pub proof fn a_pass_never_costs_more(network: Network, trip: Trip) {
  claim if price(network, trip) returns shown
      and price(network, Trip { ..trip, passes: [] }) returns withheld {
    shown.total <= withheld.total
  }

  if route.rides(network, trip.route) returns rides and Cover.new(network, trip) returns cover {
    better_terms_cost_less(
      network,
      rides,
      Terms { rider: trip.rider, cover, earners: :all_rides },
      Terms { rider: trip.rider, cover: Cover.nothing(), earners: :charged_rides },
    )
  }
}

pub proof fn a_child_never_pays_more(network: Network, trip: Trip) {
  claim if price(network, Trip { ..trip, rider: :child }) returns child
      and price(network, Trip { ..trip, rider: :adult }) returns adult {
    child.total <= adult.total
  }

  if route.rides(network, trip.route) returns rides
      and Cover.new(network, Trip { ..trip, rider: :child }) returns cover {
    prove every mine: Earners, theirs: Earners {
      if (mine == :all_rides or mine == theirs)
          and quote_for(network, rides, :child, cover, mine) returns less
          and quote_for(network, rides, :adult, cover, theirs) returns more {
        less.total <= more.total
      }
    } by {
      if mine == :all_rides or mine == theirs {
        better_terms_cost_less(
          network,
          rides,
          Terms { rider: :child, cover, earners: mine },
          Terms { rider: :adult, cover, earners: theirs },
        )
      }
    }
  }
}

data Terms { rider: Rider, cover: Cover, earners: Earners }

// Compares two quotes for the same rides, one charge at a time.
proof fn better_terms_cost_less(network: Network, rides: [Ride], better: Terms, worse: Terms) {
  require better.rider == :child or worse.rider == :adult
  require identical(worse.cover, better.cover) or identical(worse.cover, Cover.nothing())
  require better.earners == :all_rides
    or (better.earners == worse.earners and identical(worse.cover, better.cover))

  claim if quote_for(network, rides, better.rider, better.cover, better.earners) returns less
      and quote_for(network, rides, worse.rider, worse.cover, worse.earners) returns more {
    less.total <= more.total
  }

  if quote_for(network, rides, better.rider, better.cover, better.earners) returns less
      and quote_for(network, rides, worse.rider, worse.cover, worse.earners) returns more {
    many = less.charges.map(priced => better.earners.include(priced.base))
    few = more.charges.map(priced => worse.earners.include(priced.base))
    prove every at in 0..rides.size { less.charges[at].amount <= more.charges[at].amount } by {
      base_fare.more_cover_costs_less(network, rides[at], better.cover, worse.cover)
      charge.keeps_order(
        network,
        rides[at],
        (less.charges[at].base, transfers.offer(network, rides, many, at), better.rider),
        (more.charges[at].base, transfers.offer(network, rides, few, at), worse.rider),
      )
    }
  }
}
