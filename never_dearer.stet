// Proves that neither showing a pass nor being a child raises the fare for a trip, or gets it
// refused.
part of fares

// The rider swaps their passes for `more`, which cover all that those did: longer ones, or further
// ones.
pub proof fn more_passes_never_cost_more(network: Network, trip: Trip, more: List<Pass>) {
  require passes.has_usable_passes(network, Trip { ..trip, passes: more })
  require every section: Section {
    if passes.is_on_valid_pass(network, trip, section) {
      passes.is_on_valid_pass(network, Trip { ..trip, passes: more }, section)
    }
  }

  claim if price(network, trip) returns before {
    price(network, Trip { ..trip, passes: more }) returns after and after.total <= before.total
  }
}

pub proof fn a_pass_never_costs_more(network: Network, trip: Trip) {
  claim if price(network, trip) returns shown
      and price(network, Trip { ..trip, passes: [] }) returns withheld {
    shown.total <= withheld.total
  }

  claim if price(network, Trip { ..trip, passes: [] }) returns _
      and passes.has_usable_passes(network, trip) {
    not (price(network, trip) fails)
  }

  if route.rides(network, trip.route) returns rides
      and Cover.new(network, trip) returns cover
      and Cover.new(network, Trip { ..trip, passes: [] }) returns no_cover {
    cover_costs_less(network, rides, trip.rider, cover, no_cover)
  }
}

pub proof fn a_child_never_pays_more(network: Network, trip: Trip) {
  claim if price(network, Trip { ..trip, rider: :child }) returns child
      and price(network, Trip { ..trip, rider: :adult }) returns adult {
    child.total <= adult.total
  }

  claim if price(network, Trip { ..trip, rider: :adult }) returns _ {
    not (price(network, Trip { ..trip, rider: :child }) fails)
  }

  if route.rides(network, trip.route) returns rides
      and Cover.new(network, Trip { ..trip, rider: :adult }) returns cover
      and terms_for(network, rides, :child, cover) returns child
      and terms_for(network, rides, :adult, cover) returns adult {
    better_terms_cost_less(network, rides, child, adult)
  }
}

proof fn cover_costs_less(
  network: Network,
  rides: [Ride],
  rider: Rider,
  cover: Cover,
  no_cover: Cover,
) {
  require identical(no_cover, Cover.nothing())

  claim if quote_for(network, rides, terms_for(network, rides, rider, no_cover)) returns _ {
    not (quote_for(network, rides, terms_for(network, rides, rider, cover)) fails)
  }

  claim if quote_for(network, rides, terms_for(network, rides, rider, cover)) returns shown
      and quote_for(network, rides, terms_for(network, rides, rider, no_cover)) returns withheld {
    shown.total <= withheld.total
  }

  plain = Terms { rider, cover: no_cover }
  better_terms_cost_less(network, rides, Terms { rider, cover, earners: :all_rides }, plain)
  better_terms_cost_less(
    network,
    rides,
    Terms { rider, cover },
    Terms { rider, cover, pricing: :table_only },
  )
}

spec fn Terms.are_as_good_as(self, other: Terms) -> Bool {
  (@rider == :child or other.rider == :adult)
    and (@pricing == :with_specials or other.pricing == :table_only)
    and (identical(other.cover, @cover) or identical(other.cover, Cover.nothing()))
    and (@earners == :all_rides or (@earners == other.earners and identical(other.cover, @cover)))
}

// Compares two quotes for the same rides, one charge at a time.
proof fn better_terms_cost_less(network: Network, rides: [Ride], better: Terms, worse: Terms) {
  require better.are_as_good_as(worse)

  claim if quote_for(network, rides, worse) returns _ {
    not (quote_for(network, rides, better) fails)
  }

  claim if quote_for(network, rides, better) returns less
      and quote_for(network, rides, worse) returns more {
    less.total <= more.total
  }

  if charges_for(network, rides, worse) returns more {
    prove every at in 0..rides.size { can_be_charged_at(network, rides, better, at) } by {
      better_terms_can_be_charged(network, rides, better, worse, at, more[at])
    }

    if charges_for(network, rides, better) returns less {
      many = better.earning(rides)
      few = worse.earning(rides)
      prove every at in 0..rides.size { less[at].amount <= more[at].amount } by {
        base_fare.keeps_order(
          network,
          rides[at],
          (better.cover, better.pricing),
          (worse.cover, worse.pricing),
        )
        charge.keeps_order(
          network,
          rides[at],
          (less[at].base, transfers.offer(network, rides, many, at), better.rider),
          (more[at].base, transfers.offer(network, rides, few, at), worse.rider),
        )
      }

      prove less.sum(priced => priced.amount) <= more.sum(priced => priced.amount)
    }
  }
}

proof fn better_terms_can_be_charged(
  network: Network,
  rides: [Ride],
  better: Terms,
  worse: Terms,
  at: Size,
  priced: Charge,
) {
  require better.are_as_good_as(worse), at < rides.size
  require base_fare.new(network, rides[at], worse.cover, worse.pricing) returns base
    and priced.base == base
  require is_charge_at(network, rides, worse.rider, worse.earning(rides), at, priced)

  claim can_be_charged_at(network, rides, better, at)

  base_fare.keeps_order(
    network,
    rides[at],
    (better.cover, better.pricing),
    (worse.cover, worse.pricing),
  )
  base_fare.more_cover_fits_the_table(network, rides[at], better.cover, worse.cover)
}
