// The planning that only bots need: getting home in time, on their own oats, and buying little.
// Nothing here changes the canyon.
part of canyon

// Some route home takes at most that many turns, with the feed that's now in everyone's stores.
pub spec fn Canyon.is_in_time(self, seat: Seat, turns: Int) -> Bool {
  carrier = @carriers.get(seat) else return false
  route.is_in_time(carrier.place, carrier.oats, @feed(), turns)
}

pub fn Canyon.can_get_home(self, seat: Seat, turns: Int) -> Bool {
  require seat < @carriers.size
  spec mule = @carriers[seat]
  claim result == @is_in_time(seat, turns)

  way = @way_home(seat) else return false
  proof route.has_legs(mule.place, mule.oats, @feed(), way, max_load)
  prove every legs: [Leg] {
    if route.walks_home(mule.place, mule.oats, @feed(), legs, max_load) {
      @is_in_time(seat, legs.size)
    }
  } by {
    route.legs_are_in_time(mule.place, mule.oats, @feed(), legs, max_load)
  }

  way.size <= turns
}

pub spec fn Carrier.own_feed(self) -> [Int] {
  range_list(0, place_count).map(at => @stores[at].oats)
}

// Some route home takes at most that many turns, and uses only the carrier's own oats.
pub spec fn Canyon.is_in_time_alone(self, seat: Seat, turns: Int) -> Bool {
  carrier = @carriers.get(seat) else return false
  route.is_in_time(carrier.place, carrier.oats, carrier.own_feed(), turns)
}

// The trail with nobody else's stores on it. The carrier has seat 0 there.
pub fn Canyon.without_rivals(self, seat: Seat) -> Canyon {
  require seat < @carriers.size
  claim result.carriers == [@carriers[seat]] and result.feed() == @carriers[seat].own_feed()

  carrier = @carriers[seat]
  issued = carrier.oats + carrier.stores.sum(store => store.oats)
  Canyon { carriers: [carrier], rewards: @rewards, issued }
}

// The mule has the oats for this step, which begins a route home of at most that many turns.
pub spec fn Carrier.steps_in_time(self, to: Place, feed: [Int], turns: Int) -> Bool {
  trail.step_oats(@place, to) is some(eaten)
    and eaten <= @oats
    and route.is_in_time(to, @oats - eaten, feed, turns - 1)
}

// Of the ways home that are as short as the plan and keep as much mail, returns the first leg of
// one that buys the least here. The carrier is below the rim.
pub fn Canyon.thriftiest_leg(self, seat: Seat, plan: Plan) -> Leg {
  require seat < @carriers.size
  spec mule = @carriers[seat]
  proved require plan.legs.size > 0 and @walks_home(seat, plan.legs, plan.sacks_to_abandon)
  claim result.bought <= plan.legs[0].bought
  claim if result.bought == 0 { mule.steps_in_time(result.to, @feed(), plan.legs.size) }

  start = @position(seat)
  max_oats = @carriers[seat].max_oats() + sack_weight * plan.sacks_to_abandon
  for bought in 0..plan.legs[0].bought {
    for to in Place.all {
      next = start.step(bought, to) else continue
      rest = route.legs_home(next, max_oats, plan.legs.size - 1) else continue
      proof route.legs_are_in_time(to, next.oats, next.feed, rest, max_oats)
      return Leg { bought, to }
    }
  }

  proof route.legs_are_in_time(mule.place, mule.oats, @feed(), plan.legs, max_oats)
  plan.legs[0]
}
