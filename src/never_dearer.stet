// Proves that neither showing a pass nor being a child raises the fare for a trip.
part of fares

import ./base_fare

pub proof fn a_pass_never_costs_more(network: Network, trip: Trip) {
  claim if price(network, trip) returns shown
      and price(network, Trip { ..trip, passes: [] }) returns withheld {
    shown.total <= withheld.total
  }

  if route.rides(network, trip.route) returns rides
      and Cover.new(network, trip) returns cover
      and Cover.new(network, Trip { ..trip, passes: [] }) returns no_cover {
    cover_costs_less(network, rides, trip.rider, cover, no_cover)
  }
}

proof fn cover_costs_less(
  network: Network,
  rides: [Ride],
  rider: Rider,
  cover: Cover,
  no_cover: Cover,
) {
  require identical(no_cover, Cover.nothing())

  claim if quote_for(network, rides, terms_for(network, rides, rider, cover)) returns shown
      and quote_for(network, rides, terms_for(network, rides, rider, no_cover)) returns withheld {
    shown.total <= withheld.total
  }

  plain = Terms { rider, cover: no_cover }
  prove if cover.is_empty() { identical(cover, Cover.nothing()) }
  better_terms_cost_less(network, rides, Terms { rider, cover, earners: :all_rides }, plain)
  better_terms_cost_less(
    network,
    rides,
    Terms { rider, cover },
    Terms { rider, cover, pricing: :table_only },
  )
}

pub proof fn a_child_never_pays_more(network: Network, trip: Trip) {
  claim if price(network, Trip { ..trip, rider: :child }) returns child
      and price(network, Trip { ..trip, rider: :adult }) returns adult {
    child.total <= adult.total
  }

  if route.rides(network, trip.route) returns rides
      and Cover.new(network, Trip { ..trip, rider: :child }) returns cover {
    prove every mine: Earners, theirs: Earners {
      if (mine == :all_rides or mine == theirs)
          and quote_for(network, rides, Terms { rider: :child, cover, earners: mine }) returns less
          and quote_for(network, rides, Terms {
            rider: :adult,
            cover,
            earners: theirs,
          }) returns more {
        less.total <= more.total
      }
    } by {
      if mine == :all_rides or mine == theirs {
        better_terms_cost_less(
          network,
          rides,
          Terms { rider: :child, cover, earners: mine },
          Terms { rider: :adult, cover, earners: theirs },
        )
      }
    }
  }
}

// Compares two quotes for the same rides, one charge at a time.
proof fn better_terms_cost_less(network: Network, rides: [Ride], better: Terms, worse: Terms) {
  require better.rider == :child or worse.rider == :adult
  require better.pricing == :with_specials or worse.pricing == :table_only
  require identical(worse.cover, better.cover) or identical(worse.cover, Cover.nothing())
  require better.earners == :all_rides
    or (better.earners == worse.earners and identical(worse.cover, better.cover))

  claim if quote_for(network, rides, better) returns less
      and quote_for(network, rides, worse) returns more {
    less.total <= more.total
  }

  if quote_for(network, rides, better) returns less
      and quote_for(network, rides, worse) returns more {
    many = better.earning(rides)
    few = worse.earning(rides)
    prove every at in 0..rides.size { less.charges[at].amount <= more.charges[at].amount } by {
      base_fare.keeps_order(
        network,
        rides[at],
        (better.cover, better.pricing),
        (worse.cover, worse.pricing),
      )
      charge.keeps_order(
        network,
        rides[at],
        (less.charges[at].base, transfers.offer(network, rides, many, at), better.rider),
        (more.charges[at].base, transfers.offer(network, rides, few, at), worse.rider),
      )
    }
  }
}
