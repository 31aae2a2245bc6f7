// Whether a carrier can get home, and by which way. Nothing here changes the canyon.
part of canyon

const no_feed: [Size; place_count] = [0; place_count]

pub type Outlook =
  | safe  // The mule carries enough oats to climb out.
  | at_risk(oats_short: Int, stores: List<Place>)
  | stranded

// The way home that a carrier is shown.
pub data Plan { legs: List<Leg>, sacks_to_abandon: Int }

pub fn Plan.places(self) -> List<Place> { @legs.map(leg => leg.to) }

// No route home works with the feed that's now in everyone's stores.
pub spec fn Canyon.is_stranded(self, seat: Seat) -> Bool {
  carrier = @carriers.get(seat) else return false
  route.is_stranded(carrier.place, carrier.oats, @feed())
}

// A mule with no mail can walk through these places to the rim, buying what fits as it goes, and
// no route home has fewer steps.
pub spec fn Canyon.is_shortest_way(self, seat: Seat, way: [Place]) -> Bool {
  carrier = @carriers.get(seat) else return false
  route.leads_home(carrier.place, carrier.oats, @feed(), way, max_load)
    and route.takes_at_least(carrier.place, carrier.oats, @feed(), way.size)
}

fn Canyon.position(self, seat: Seat) -> route.Position {
  require seat < @carriers.size
  claim result.place == @carriers[seat].place and result.oats == @carriers[seat].oats
  claim result.feed == @feed()

  var feed = no_feed
  for at, place in Place.all { feed[at] = @feed_at(place) }
  carrier = @carriers[seat]
  route.Position { place: carrier.place, oats: carrier.oats, feed }
}

// Returns the places on a shortest way home. It takes no account of the mail, unlike `plan_home`.
pub fn Canyon.way_home(self, seat: Seat) -> List<Place>? {
  require seat < @carriers.size
  claim (result is none) == @is_stranded(seat)
  claim if result is some(way) { @is_shortest_way(seat, way) }

  route.way_home(@position(seat))
}

// The most steps that the way home could take after a step from below the rim to `to`, whatever the
// carrier buys first. Returns none if no such step leaves a way home.
pub fn Canyon.most_steps_home_after(self, seat: Seat, to: Place) -> Int? {
  require seat < @carriers.size

  start = @position(seat)
  eaten = try trail.step_oats(start.place, to)
  here = Int(start.place)

  // Buying more never makes the way longer, so the smallest purchase that works is the worst.
  for bought in max(eaten - start.oats, 0)..=min(start.feed[here], max_load - start.oats) {
    var next = route.Position { place: to, oats: start.oats + bought - eaten, feed: start.feed }
    next.feed[here] -= bought
    if route.way_home(next) is some(way) { return way.size }
  }

  none
}

// The mule gets home by these purchases and steps, once it has dropped that many sacks.
pub spec fn Canyon.walks_home(self, seat: Seat, legs: [Leg], dropped: Int) -> Bool {
  mule = @carriers.get(seat) else return false
  max_oats = max_load - sack_weight * (mule.sacks.size - dropped)
  route.walks_home(mule.place, mule.oats, @feed(), legs, max_oats)
}

// Of all the shortest ways home, returns one that needs the fewest sacks abandoned.
pub fn Canyon.plan_home(self, seat: Seat) -> Plan? {
  require seat < @carriers.size
  spec mule = @carriers[seat]
  claim (result is none) == @is_stranded(seat)

  // The plan works, and no route home is shorter.
  claim if result is some(plan) {
    0 <= plan.sacks_to_abandon <= mule.sacks.size
      and @walks_home(seat, plan.legs, plan.sacks_to_abandon)
      and route.takes_at_least(mule.place, mule.oats, @feed(), plan.legs.size)
  }

  // Nobody is told to abandon more sacks than some way that's just as short needs.
  claim if result is some(plan) {
    every fewer in 0..plan.sacks_to_abandon {
      every other: [Leg] {
        if @walks_home(seat, other, fewer) { other.size > plan.legs.size }
      }
    }
  }

  shortest = try @way_home(seat)
  carrier = @carriers[seat]
  start = @position(seat)
  for dropped in 0..carrier.sacks.size + 1 {
    max_oats = carrier.max_oats() + sack_weight * dropped
    legs = route.legs_home(start, max_oats, shortest.size) else continue
    return Plan { legs, sacks_to_abandon: dropped }
  }

  proof route.has_legs(mule.place, mule.oats, @feed(), shortest, max_load)
  prove false  // So this is never reached.
  panic("a mule with no mail can follow a shortest way")
}

pub fn Canyon.outlook(self, seat: Seat) -> Outlook {
  require seat < @carriers.size
  spec mule = @carriers[seat]
  claim (result is :stranded) == @is_stranded(seat)
  claim (result is :safe) == (mule.oats >= trail.climb_oats * mule.place.depth)

  // Whoever is called safe gets home even if rivals buy every oat on the trail.
  claim if result is :safe { not route.is_stranded(mule.place, mule.oats, no_feed) }

  // A warning gives the shortfall, and names the places that have feed on the way that's shown.
  claim if result is :at_risk(short, named) and @plan_home(seat) returns some(shown) {
    short == trail.climb_oats * mule.place.depth - mule.oats and every place: Place {
      named.has(place)
        == ((place == mule.place or any leg in shown.legs { leg.to == place })
          and @feed()[Int(place)] > 0)
    }
  }

  prove if mule.oats >= trail.climb_oats * mule.place.depth {
    not @is_stranded(seat) and not route.is_stranded(mule.place, mule.oats, no_feed)
  } by {
    route.climb_works(mule.place, mule.oats, @feed())
    route.climb_works(mule.place, mule.oats, no_feed)
  }

  carrier = @carriers[seat]
  oats_short = carrier.place.oats_to_rim() - carrier.oats
  if oats_short <= 0 { return :safe }

  plan = @plan_home(seat) else return :stranded
  way = plan.places()
  stores =
    Place.all.filter(place => (place == carrier.place or way.has(place)) and @feed_at(place) > 0)
  :at_risk(oats_short, stores)
}
