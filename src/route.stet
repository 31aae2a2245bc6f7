// Finds a mule's way home, using the feed on the trail.
part proofs/route, proofs/in_time

import ./trail { Place, climb_oats, place_count, step_oats }

// A mule, and the oats that are stored at each place.
pub data Position { place: Place, oats: Size, feed: [Size; place_count] }

// On each leg, the carrier picks up `taken` oats, or leaves some if that's negative, and steps to
// `to`.
pub spec type Route = end | leg(taken: Int, to: Place, rest: Route)

// What it means for a route to work. It may have any length, go downhill first, and ferry feed from
// store to store. Prices and the load limit are left out, which only lets more routes work.
pub spec fn gets_home(place: Place, oats: Int, feed: [Int], route: Route) -> Bool {
  if place == :rim { return true }
  :leg(taken, to, rest) = route else return false
  eaten = step_oats(place, to) else return false
  stored = feed.get(Int(place)) else return false
  taken <= stored
    and eaten <= oats + taken
    and gets_home(to, oats + taken - eaten, feed.with_item_at(Int(place), stored - taken), rest)
}

pub spec fn is_stranded(place: Place, oats: Int, feed: [Int]) -> Bool {
  every route: Route { not gets_home(place, oats, feed, route) }
}

pub spec fn Route.leg_count(self) -> Int {
  claim result >= 0

  if self is :leg(_, _, rest) { 1 + rest.leg_count() } else { 0 }
}

// No route that works has fewer than `steps` legs.
pub spec fn takes_at_least(place: Place, oats: Int, feed: [Int], steps: Int) -> Bool {
  every route: Route {
    if gets_home(place, oats, feed, route) { route.leg_count() >= steps }
  }
}

// Some route home has at most that many legs.
pub spec fn is_in_time(place: Place, oats: Int, feed: [Int], turns: Int) -> Bool {
  any route: Route {
    gets_home(place, oats, feed, route) and route.leg_count() <= turns
  }
}

// A mule that can hold `max_oats` walks through just these places, and the last one is the rim. At
// each, it picks up as much as fits.
pub spec fn leads_home(place: Place, oats: Int, feed: [Int], way: [Place], max_oats: Int) -> Bool {
  to = way.first() else return place == :rim
  eaten = step_oats(place, to) else return false
  stored = feed.get(Int(place)) else return false
  taken = min(stored, max_oats - oats)
  left = feed.with_item_at(Int(place), stored - taken)
  place != :rim
    and eaten <= oats + taken
    and leads_home(to, oats + taken - eaten, left, way[1..], max_oats)
}

// The carrier buys that many oats where they stand, and then steps to `to`.
pub data Leg { bought: Size, to: Place }

// A mule that can hold `max_oats` takes just these legs, and the last one ends at the rim. Unlike a
// route, they leave no feed behind, since storing it would take a turn of its own.
pub spec fn walks_home(place: Place, oats: Int, feed: [Int], legs: [Leg], max_oats: Int) -> Bool {
  leg = legs.first() else return place == :rim
  eaten = step_oats(place, leg.to) else return false
  stored = feed.get(Int(place)) else return false
  left = feed.with_item_at(Int(place), stored - leg.bought)
  place != :rim
    and leg.bought <= stored
    and eaten <= oats + leg.bought <= max_oats
    and walks_home(leg.to, oats + leg.bought - eaten, left, legs[1..], max_oats)
}

pub spec fn climbs_out_from_anywhere(oats: Int) -> Bool {
  every place: Place { climb_oats * place.depth <= oats }
}

// Picks up some of the feed here, and takes a step.
pub fn Position.step(self, taken: Size, to: Place) -> Position? {
  eaten = try step_oats(@place, to)
  gathered = @oats + taken
  if gathered < eaten { return none }

  var feed = @feed
  feed[Int(@place)] -= taken
  Position { place: to, oats: gathered - eaten, feed }
}

// Returns the places on a shortest way home, ending at the rim, or none if the mule is stranded.
// The search always picks up everything, since oats on the mule are at least as useful as oats left
// behind. It can ignore the load limit because a full load of oats climbs out from anywhere, as
// `fits_the_load` shows.
pub fn way_home(start: Position) -> List<Place>? {
  claim (result is none) == is_stranded(start.place, start.oats, start.feed)
  claim if result is some(way) {
    takes_at_least(start.place, start.oats, start.feed, way.size)
  }

  claim every max_oats: Int {
    if result is some(way) and start.oats <= max_oats and climbs_out_from_anywhere(max_oats) {
      leads_home(start.place, start.oats, start.feed, way, max_oats)
    }
  }

  // This is a breadth-first search. Each step eats, so it runs out of positions.
  var found: List<Position> = [start], ways: List<List<Place>> = [[]], seen = Set<Position>()
  var done = 0
  while done < found.size {
    invariant done <= found.size and is_search(start, found, ways, done)
    invariant every position in seen { found.has(position) }

    here = found[done]
    if here.place == :rim {
      prove gets_home(here.place, here.oats, here.feed, :end)
      prove every route: Route {
        if gets_home(start.place, start.oats, start.feed, route) {
          route.leg_count() >= ways[done].size
        }
      } by {
        no_shortcut(found, ways, done, 0, start.oats, start.feed, route)
      }

      prove every max_oats: Int {
        if start.oats <= max_oats and climbs_out_from_anywhere(max_oats) {
          leads_home(start.place, start.oats, start.feed, ways[done], max_oats)
        }
      } by {
        fits_the_load(start.place, start.oats, start.feed, ways[done], here, max_oats)
      }

      return ways[done]
    }

    for index, to in Place.all {
      invariant done < found.size and found[done] == here and is_search(start, found, ways, done)
      invariant every position in seen { found.has(position) }
      invariant every tried: Place {
        if Int(tried) < index { is_step_found(found, ways, done, tried) }
      }

      next = here.step(here.feed[Int(here.place)], to) else continue
      proof stays_stuck(here, next)
      proof arrives_further(start.place, start.oats, start.feed, ways[done], here, next)
      if seen.add(next) {
        found.push(next)
        ways.push(ways[done] + [to])
      }
    }

    done += 1
  }

  prove every route: Route { not gets_home(start.place, start.oats, start.feed, route) } by {
    no_shortcut(found, ways, done, 0, start.oats, start.feed, route)
  }

  none
}

// Returns a way home of at most `max_steps` legs for a mule that can hold only `max_oats`, if there
// is one. It buys as much as it can, as early as it can.
// allow(deep-input): it goes one level deeper for each step of a shortest way home.
pub fn legs_home(start: Position, max_oats: Int, max_steps: Int) -> List<Leg>? {
  decreases max_steps
  claim if result is some(legs) {
    legs.size <= max_steps and walks_home(start.place, start.oats, start.feed, legs, max_oats)
  }

  claim every legs: [Leg] {
    if result is none and walks_home(start.place, start.oats, start.feed, legs, max_oats) {
      legs.size > max_steps
    }
  }

  if max_steps < start.place.depth { return none }
  if start.place == :rim { return [] }

  // Buying all that fits isn't always best. Feed that's left here can be bought on the way back,
  // which leaves more room at the stores in between.
  for bought in reverse 0..min(start.feed[Int(start.place)], max_oats - start.oats) + 1 {
    for index, to in Place.all {
      invariant every legs: [Leg] {
        if is_short_enough(start, legs, max_oats, max_steps) {
          legs[0].bought < bought or (legs[0].bought == bought and Int(legs[0].to) >= index)
        }
      }

      next = start.step(bought, to) else continue
      if legs_home(next, max_oats, max_steps - 1) is some(rest) {
        return [Leg { bought, to }] + rest
      }
    }
  }

  none
}
