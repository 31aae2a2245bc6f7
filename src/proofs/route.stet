// Why the search in `way_home` is right. If it fails, the positions that it found are a trap: none
// is at the rim, and every step from one leads to another.
part of route

spec fn is_step(from: Position, next: Position) -> Bool {
  step_oats(from.place, next.place) is some(eaten)
    and next.oats == from.oats + from.feed[Int(from.place)] - eaten
    and next.feed == from.feed.with_item_at(Int(from.place), 0)
}

spec fn steps_within(from: Position, to: Place, trap: [Position]) -> Bool {
  if step_oats(from.place, to) is some(eaten) and eaten <= from.oats + from.feed[Int(from.place)] {
    any next in trap { next.place == to and is_step(from, next) }
  }
}

spec fn stays_within(position: Position, trap: [Position]) -> Bool {
  position.place != :rim and every to: Place { steps_within(position, to, trap) }
}

// No route works for a mule if `greedy` is trapped, which stands at the same place, has as many
// oats in all, and has left no more of them at any place.
proof fn no_escape(trap: [Position], greedy: Position, oats: Int, feed: [Int], route: Route) {
  require every position in trap { stays_within(position, trap) }, trap.has(greedy)
  require feed.size == place_count, every at in 0..place_count { greedy.feed[at] <= feed[at] }
  require oats + feed.sum() == greedy.oats + greedy.feed.sum()
  claim not gets_home(greedy.place, oats, feed, route)

  :leg(taken, to, rest) = route else return
  eaten = step_oats(greedy.place, to) else return
  here = Int(greedy.place)
  if taken > feed[here] or eaten > oats + taken { return }

  next = trap.find_where(other => other.place == to and is_step(greedy, other)) else return
  no_escape(
    trap,
    trap[next],
    oats + taken - eaten,
    feed.with_item_at(here, feed[here] - taken),
    rest,
  )
}

spec fn is_stuck(position: Position) -> Bool {
  is_stranded(position.place, position.oats, position.feed)
}

// A step of the search is a leg of a real route, so it never frees a stranded mule.
proof fn stays_stuck(from: Position, next: Position) {
  require is_step(from, next)
  claim if is_stuck(from) { is_stuck(next) }

  if not is_stuck(from) { return }
  taken = from.feed[Int(from.place)]
  prove every rest: Route { not gets_home(next.place, next.oats, next.feed, rest) } by {
    prove not gets_home(from.place, from.oats, from.feed, :leg(taken, next.place, rest))
  }
}
