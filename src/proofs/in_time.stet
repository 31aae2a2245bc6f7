// What leaves a mule with a way home in time.
part of route

pub proof fn legs_are_in_time(place: Place, oats: Int, feed: [Int], legs: [Leg], max_oats: Int) {
  require walks_home(place, oats, feed, legs, max_oats)
  claim is_in_time(place, oats, feed, legs.size)
  claim if legs.size > 0 and legs[0].bought == 0 and step_oats(place, legs[0].to) is some(needed) {
    is_in_time(legs[0].to, oats - needed, feed, legs.size - 1)
  }

  leg = legs.first() else {
    prove gets_home(place, oats, feed, :end)
    return
  }

  eaten = step_oats(place, leg.to) else return
  stored = feed.get(Int(place)) else return
  left = feed.with_item_at(Int(place), stored - leg.bought)
  legs_are_in_time(leg.to, oats + leg.bought - eaten, left, legs[1..], max_oats)
  prove every rest: Route {
    if gets_home(leg.to, oats + leg.bought - eaten, left, rest) {
      gets_home(place, oats, feed, :leg(leg.bought, leg.to, rest))
    }
  }
}

spec fn taking_more(route: Route, amount: Int) -> Route {
  if route is :leg(taken, to, rest) { :leg(taken + amount, to, rest) } else { route }
}

// It makes no difference whether oats are on the mule or in a store where it stands.
pub proof fn picking_up_changes_nothing(place: Place, oats: Int, feed: [Int], amount: Int) {
  require feed.size == place_count

  spec left = feed.with_item_at(Int(place), feed[Int(place)] - amount)
  claim is_stranded(place, oats + amount, left) == is_stranded(place, oats, feed)
  claim every turns: Int {
    is_in_time(place, oats + amount, left, turns) == is_in_time(place, oats, feed, turns)
  }

  prove every route: Route {
    gets_home(place, oats, feed, route)
        == gets_home(place, oats + amount, left, taking_more(route, -amount))
      and taking_more(route, -amount).leg_count() == route.leg_count()
  }

  prove every route: Route {
    gets_home(place, oats + amount, left, route)
        == gets_home(place, oats, feed, taking_more(route, amount))
      and taking_more(route, amount).leg_count() == route.leg_count()
  }
}

pub proof fn more_feed_is_in_time(place: Place, oats: Int, less: [Int], more: [Int], turns: Int) {
  require less.size == more.size, every at in 0..less.size { less[at] <= more[at] }
  claim if is_in_time(place, oats, less, turns) { is_in_time(place, oats, more, turns) }

  prove every route: Route {
    if gets_home(place, oats, less, route) { gets_home(place, oats, more, route) }
  } by {
    more_feed_gets_home(place, oats, less, more, route)
  }
}

proof fn more_feed_gets_home(place: Place, oats: Int, less: [Int], more: [Int], route: Route) {
  require less.size == more.size, every at in 0..less.size { less[at] <= more[at] }
  claim if gets_home(place, oats, less, route) { gets_home(place, oats, more, route) }

  :leg(taken, to, rest) = route else return
  eaten = step_oats(place, to) else return
  here = Int(place)
  if here >= less.size { return }
  more_feed_gets_home(
    to,
    oats + taken - eaten,
    less.with_item_at(here, less[here] - taken),
    more.with_item_at(here, more[here] - taken),
    rest,
  )
}
