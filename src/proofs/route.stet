// Why the search in `way_home` is right. It explores positions in the order of their distance from
// the start, and no route can get home without passing one that it has yet to explore.
part of route

spec fn is_step(from: Position, next: Position) -> Bool {
  step_oats(from.place, next.place) is some(eaten)
    and next.oats == from.oats + from.feed[Int(from.place)] - eaten
    and next.feed == from.feed.with_item_at(Int(from.place), 0)
}

// A mule that picks up all the feed it passes can walk through these places, and ends at `goal`.
spec fn arrives(place: Place, oats: Int, feed: [Int], way: [Place], goal: Position) -> Bool {
  to = way.first() else return place == goal.place and oats == goal.oats and feed == goal.feed
  eaten = step_oats(place, to) else return false
  stored = feed.get(Int(place)) else return false
  eaten <= oats + stored
    and arrives(to, oats + stored - eaten, feed.with_item_at(Int(place), 0), way[1..], goal)
}

// If the mule at `found[at]` can step to `to`, the search has found that, at most one step later.
spec fn is_step_found(found: [Position], ways: [List<Place>], at: Int, to: Place) -> Bool {
  from = found.get(at) else return false
  if ways.size != found.size { return false }
  if step_oats(from.place, to) is some(eaten) and eaten <= from.oats + from.feed[Int(from.place)] {
    any next in 0..found.size {
      found[next].place == to
        and is_step(from, found[next])
        and ways[next].size <= ways[at].size + 1
    }
  }
}

// The first `done` positions aren't at the rim, and every step from them has been found. None of
// the rest has a shorter way than the next one to be explored.
spec fn is_explored(found: [Position], ways: [List<Place>], done: Int) -> Bool {
  0 <= done <= found.size
    and ways.size == found.size
    and every at in 0..done { found[at].place != :rim }
    and every at in 0..done {
      every to: Place { is_step_found(found, ways, at, to) }
    }
    and every later in 0..ways.size {
      every at in 0..later { ways[at].size <= ways[later].size }
    }
}

spec fn is_search(start: Position, found: [Position], ways: [List<Place>], done: Int) -> Bool {
  is_explored(found, ways, done)
    and found.size > 0
    and found[0] == start
    and ways[0].size == 0
    and (done == found.size or every way in ways { way.size <= ways[done].size + 1 })
    and every at in 0..found.size {
      arrives(start.place, start.oats, start.feed, ways[at], found[at])
    }
    and every position in found {
      if is_stuck(start) { is_stuck(position) }
    }
}

// Any route home has to pass the positions that are still to be explored. That holds for a mule if
// the greedy one at `found[at]` stands at the same place, has as many oats in all, and has left no
// more of them at any place.
proof fn no_shortcut(
  found: [Position],
  ways: [List<Place>],
  done: Int,
  at: Int,
  oats: Int,
  feed: [Int],
  route: Route,
) {
  require is_explored(found, ways, done), 0 <= at < found.size
  require feed.size == place_count,
    every place in 0..place_count { found[at].feed[place] <= feed[place] }
  require oats + feed.sum() == found[at].oats + found[at].feed.sum()
  claim if gets_home(found[at].place, oats, feed, route) {
    done < found.size and ways[at].size + route.leg_count() >= ways[done].size
  }

  if at >= done { return }
  greedy = found[at]
  :leg(taken, to, rest) = route else return
  eaten = step_oats(greedy.place, to) else return
  here = Int(greedy.place)
  if taken > feed[here] or eaten > oats + taken { return }

  prove eaten <= greedy.oats + greedy.feed[here]
  prove every next in 0..found.size {
    if found[next].place == to
        and is_step(greedy, found[next])
        and gets_home(to, oats + taken - eaten, feed.with_item_at(here, feed[here] - taken), rest) {
      done < found.size and ways[next].size + rest.leg_count() >= ways[done].size
    }
  } by {
    no_shortcut(
      found,
      ways,
      done,
      next,
      oats + taken - eaten,
      feed.with_item_at(here, feed[here] - taken),
      rest,
    )
  }
}

proof fn arrives_further(
  place: Place,
  oats: Int,
  feed: [Int],
  way: [Place],
  here: Position,
  next: Position,
) {
  require arrives(place, oats, feed, way, here), is_step(here, next)
  claim arrives(place, oats, feed, way + [next.place], next)

  to = way.first() else return
  eaten = step_oats(place, to) else return
  stored = feed.get(Int(place)) else return
  arrives_further(to, oats + stored - eaten, feed.with_item_at(Int(place), 0), way[1..], here, next)
}

spec fn is_stuck(position: Position) -> Bool {
  is_stranded(position.place, position.oats, position.feed)
}

// A step of the search is a leg of a real route, so it never frees a stranded mule.
proof fn stays_stuck(from: Position, next: Position) {
  require is_step(from, next)
  claim if is_stuck(from) { is_stuck(next) }

  if not is_stuck(from) { return }
  taken = from.feed[Int(from.place)]
  prove every rest: Route { not gets_home(next.place, next.oats, next.feed, rest) } by {
    prove not gets_home(from.place, from.oats, from.feed, :leg(taken, next.place, rest))
  }
}

// The search ignores the load limit, but a shortest way can be followed within it. If the feed
// somewhere doesn't all fit, the mule could climb straight out, so that's what the way does.
proof fn fits_the_load(
  place: Place,
  oats: Int,
  feed: [Int],
  way: [Place],
  goal: Position,
  max_oats: Int,
) {
  require arrives(place, oats, feed, way, goal), goal.place == :rim
  require takes_at_least(place, oats, feed, way.size)
  require feed.size == place_count, every stored in feed { stored >= 0 }
  require oats <= max_oats, climbs_out_from_anywhere(max_oats)
  claim leads_home(place, oats, feed, way, max_oats)

  to = way.first() else return
  eaten = step_oats(place, to) else return
  stored = feed[Int(place)]
  prove place != :rim by {
    prove if place == :rim { gets_home(place, oats, feed, :end) }
  }

  if oats + stored > max_oats {
    climb_works(place, oats, feed)
    prove way.size <= place.depth  // The way is no longer than that climb.
    follows_a_climb(place, oats, feed, oats, feed, way, goal, max_oats)
    return
  }

  left = feed.with_item_at(Int(place), 0)
  prove every rest: Route {
    if gets_home(to, oats + stored - eaten, left, rest) { rest.leg_count() >= way.size - 1 }
  } by {
    prove gets_home(place, oats, feed, :leg(stored, to, rest))
  }

  fits_the_load(to, oats + stored - eaten, left, way[1..], goal, max_oats)
}

spec fn uphill(place: Place) -> Place {
  claim place == :rim or (step_oats(place, result) is not none and result.depth == place.depth - 1)

  Place.all.first_where(up => step_oats(place, up) is not none and up.depth < place.depth) else :rim
}

// Picks up all the feed here, and then climbs straight out.
spec fn climb(place: Place, taken: Int) -> Route {
  decreases place.depth

  if place == :rim { :end } else { :leg(taken, uphill(place), climb(uphill(place), 0)) }
}

pub proof fn climb_works(place: Place, oats: Int, feed: [Int]) {
  require feed.size == place_count, every stored in feed { stored >= 0 }
  require oats + feed[Int(place)] >= climb_oats * place.depth
  claim any route: Route {
    gets_home(place, oats, feed, route) and route.leg_count() == place.depth
  }

  climbs(place, oats, feed, feed[Int(place)])
}

proof fn climbs(place: Place, oats: Int, feed: [Int], taken: Int) {
  require feed.size == place_count, every stored in feed { stored >= 0 }
  require 0 <= taken <= feed[Int(place)], oats + taken >= climb_oats * place.depth
  decreases place.depth
  claim gets_home(place, oats, feed, climb(place, taken))
    and climb(place, taken).leg_count() == place.depth

  if place == :rim { return }
  left = feed.with_item_at(Int(place), feed[Int(place)] - taken)
  climbs(uphill(place), oats + taken - climb_oats, left, 0)
}

// A mule with the oats for it can follow a greedy one that climbs straight out.
proof fn follows_a_climb(
  place: Place,
  oats: Int,
  feed: [Int],
  greedy_oats: Int,
  greedy_feed: [Int],
  way: [Place],
  goal: Position,
  max_oats: Int,
) {
  require arrives(place, greedy_oats, greedy_feed, way, goal), goal.place == :rim
  require feed.size == place_count, every stored in feed { stored >= 0 }
  require way.size <= place.depth, oats <= max_oats
  require min(oats + feed[Int(place)], max_oats) >= climb_oats * way.size
  claim leads_home(place, oats, feed, way, max_oats)

  to = way.first() else return
  eaten = step_oats(place, to) else return
  here = Int(place)
  stored = greedy_feed.get(here) else return
  taken = min(feed[here], max_oats - oats)
  follows_a_climb(
    to,
    oats + taken - eaten,
    feed.with_item_at(here, feed[here] - taken),
    greedy_oats + stored - eaten,
    greedy_feed.with_item_at(here, 0),
    way[1..],
    goal,
    max_oats,
  )
}

spec fn is_short_enough(start: Position, legs: [Leg], max_oats: Int, max_steps: Int) -> Bool {
  0 < legs.size <= max_steps and walks_home(start.place, start.oats, start.feed, legs, max_oats)
}

// Buying as much as fits at each place is one way to choose the legs.
pub proof fn has_legs(place: Place, oats: Int, feed: [Int], way: [Place], max_oats: Size) {
  require leads_home(place, oats, feed, way, max_oats), 0 <= oats <= max_oats
  require every stored in feed { stored >= 0 }
  claim any legs: [Leg] {
    legs.size == way.size and walks_home(place, oats, feed, legs, max_oats)
  }

  to = way.first() else {
    prove walks_home(place, oats, feed, [], max_oats)
    return
  }

  eaten = step_oats(place, to) else return
  stored = feed.get(Int(place)) else return
  bought = min(stored, max_oats - oats)
  left = feed.with_item_at(Int(place), stored - bought)
  has_legs(to, oats + bought - eaten, left, way[1..], max_oats)
  prove every rest: [Leg] {
    if walks_home(to, oats + bought - eaten, left, rest, max_oats) {
      walks_home(place, oats, feed, [Leg { bought, to }] + rest, max_oats)
    }
  }
}
