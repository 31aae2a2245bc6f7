// Finds a mule's way home, using the feed on the trail.
part proofs/route

import ./trail { Place, place_count, step_oats }

// A mule, and the oats that are stored at each place.
pub data Position { place: Place, oats: Size, feed: [Size; place_count] }

// On each leg, the carrier picks up `taken` oats, or leaves some if that's negative, and steps to
// `to`.
pub spec type Route = end | leg(taken: Int, to: Place, rest: Route)

// What it means for a route to work. It may have any length, go downhill first, and ferry feed from
// store to store. Prices and the load limit are left out, which only lets more routes work.
pub spec fn gets_home(place: Place, oats: Int, feed: [Int], route: Route) -> Bool {
  if place == :rim { return true }
  :leg(taken, to, rest) = route else return false
  eaten = step_oats(place, to) else return false
  stored = feed.get(Int(place)) else return false
  taken <= stored
    and eaten <= oats + taken
    and gets_home(to, oats + taken - eaten, feed.with_item_at(Int(place), stored - taken), rest)
}

pub spec fn is_stranded(place: Place, oats: Int, feed: [Int]) -> Bool {
  every route: Route { not gets_home(place, oats, feed, route) }
}

// Picks up everything here, and takes a step. The search needs no other move, since oats on the
// mule are at least as useful as oats left behind. It can ignore the load limit because a full load
// of oats climbs out from anywhere.
fn Position.step(self, to: Place) -> Position? {
  eaten = try step_oats(@place, to)
  gathered = @oats + @feed[Int(@place)]
  if gathered < eaten { return none }

  var feed = @feed
  feed[Int(@place)] = 0
  Position { place: to, oats: gathered - eaten, feed }
}

// Returns the places on a shortest way home, ending at the rim, or none if the mule is stranded.
pub fn way_home(start: Position) -> List<Place>? {
  claim (result is none) == is_stranded(start.place, start.oats, start.feed)

  // This is a breadth-first search. Each step eats, so it runs out of positions.
  var found: List<Position> = [start], ways: List<List<Place>> = [[]], seen = Set<Position>()
  var done = 0
  while done < found.size {
    invariant done <= found.size and found.has(start)
    invariant every position in seen { found.has(position) }
    invariant every at in 0..done { stays_within(found[at], found) }
    invariant every position in found {
      if is_stuck(start) { is_stuck(position) }
    }

    here = found[done]
    if here.place == :rim {
      prove gets_home(here.place, here.oats, here.feed, :end)
      return ways[done]
    }

    for index, to in Place.all {
      invariant done < found.size and found[done] == here and found.has(start)
      invariant every position in seen { found.has(position) }
      invariant every at in 0..done { stays_within(found[at], found) }
      invariant every position in found {
        if is_stuck(start) { is_stuck(position) }
      }

      invariant every tried: Place {
        if Int(tried) < index { steps_within(here, tried, found) }
      }

      next = here.step(to) else continue
      proof stays_stuck(here, next)
      if seen.add(next) {
        found.push(next)
        ways.push(ways[done] + [to])
      }
    }

    done += 1
  }

  prove every route: Route { not gets_home(start.place, start.oats, start.feed, route) } by {
    no_escape(found, start, start.oats, start.feed, route)
  }

  none
}
