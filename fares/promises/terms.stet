// What it means to travel on terms at least as good as another rider's.
part of fares

// All that a fare depends on, apart from the network and the route.
data Terms { rider: Rider, wallet: Wallet }

spec fn Terms.of_trip(trip: Trip) -> Terms {
  Terms { rider: trip.rider, wallet: Wallet.of_trip(trip) }
}

spec fn Terms.of_journey(journey: Journey) -> Terms {
  Terms { rider: journey.rider, wallet: Wallet.of_journey(journey) }
}

// The rider is a child if the other is, and their passes cover all that the other's do.
spec fn Terms.are_as_good_as(self, network: Network, other: Terms) -> Bool {
  charge.has_rate_as_good(@rider, other.rider) and every section: Section {
    if other.wallet.covers(network, section) { @wallet.covers(network, section) }
  }
}
