// How a bot gets home before the season ends, from wherever it is.
import ./canyon { Amount, Canyon, Carrier, Plan, Seat, sack_weight }
import ./game { Action, Game }
import ./route { Leg }
import ./trail

// A way home, and a first leg that does as well as its own but may buy less.
data Way { plan: Plan, thriftiest: Leg }

// Returns the next thing to do on this turn. It uses rivals' oats only if the bot's own can't get
// it home in time, and waits if theirs can't either.
pub fn next_action(season: Game, seat: Seat) -> Action {
  require seat < season.canyon.carriers.size
  spec was = season.canyon.carriers[seat]
  spec left = game.season_days - season.day + 1
  claim game.is_allowed(season.canyon, seat, result)
  claim if season.canyon.is_in_time(seat, left) {
    keeps_time(was, season.canyon.feed(), result, left)
  } else {
    result is :wait
  }

  // While its own oats will do, it counts on no others, and buys only from its own store.
  claim if season.canyon.is_in_time_alone(seat, left) {
    keeps_time(was, was.own_feed(), result, left)
      and (result is not :buy(_, _) or was.store_at(was.place).oats > 0)
  }

  proof own_oats_are_feed(season.canyon, seat)
  prove if was.place == :rim {
    route.gets_home(was.place, was.oats, was.own_feed(), :end)
      and route.gets_home(was.place, was.oats, season.canyon.feed(), :end)
  }

  mule = season.canyon.carriers[seat]
  if mule.place == :rim { return :wait }

  turns = season.turns_left()
  way = way_within(season.canyon.without_rivals(seat), 0, turns)
    else way_within(season.canyon, seat, turns)
    else return :wait
  if mule.sacks.has(mule.place) and way.plan.legs.size < turns { return :deliver }

  // Its own oats cost nothing, and any that it leaves here might have to be bought further on.
  useful = min(way.plan.legs[0].bought, mule.place.oats_to_rim() - mule.oats)
  free = min(mule.store_at(mule.place).oats, min(useful, mule.room()))
  wanted = max(way.thriftiest.bought, free)
  if wanted == 0 { return :go(way.thriftiest.to, false) }
  if wanted > mule.room() {
    return :abandon(mule.sacks.min_by(place => place.depth) else panic("the way fits the load"))
  }

  seller = game.cheapest_seller(season.canyon, seat) else panic("the way buys only what's here")
  :buy(Amount(min(wanted, season.canyon.carriers[seller].store_at(mule.place).oats)), none)
}

fn way_within(canyon: Canyon, seat: Seat, turns: Int) -> Way? {
  require seat < canyon.carriers.size
  spec mule = canyon.carriers[seat]
  proved require mule.place != :rim
  claim (result is not none) == canyon.is_in_time(seat, turns)
  claim if result is some(way) {
    0 < way.plan.legs.size <= turns
      and canyon.is_in_time(seat, way.plan.legs.size)
      and way.thriftiest.bought <= way.plan.legs[0].bought <= canyon.feed()[Int(mule.place)]
      and (way.thriftiest.bought > 0 or mule.steps_in_time(way.thriftiest.to, canyon.feed(), turns))
  }

  plan = try canyon.plan_home(seat)
  spec max_oats = mule.max_oats() + sack_weight * plan.sacks_to_abandon
  proof route.legs_are_in_time(mule.place, mule.oats, canyon.feed(), plan.legs, max_oats)
  if plan.legs.size > turns { return none }
  Way { plan, thriftiest: canyon.thriftiest_leg(seat, plan) }
}

// After this action, a mule that could get home in that many turns on this feed still can.
pub spec fn keeps_time(mule: Carrier, feed: [Int], action: Action, turns: Int) -> Bool {
  match action {
    :go(to, false) => mule.place != :rim and mule.steps_in_time(to, feed, turns)
    :deliver | :wait => route.is_in_time(mule.place, mule.oats, feed, turns - 1)
    :buy(_, none) | :abandon(_) => true
    else => false
  }
}

// A way home on a carrier's own oats is a way home.
pub proof fn own_oats_are_feed(canyon: Canyon, seat: Seat) {
  require seat < canyon.carriers.size

  spec mule = canyon.carriers[seat]
  claim every place: trail.Place, oats: Int, turns: Int {
    if route.is_in_time(place, oats, mule.own_feed(), turns) {
      route.is_in_time(place, oats, canyon.feed(), turns)
    }
  }

  prove every place: trail.Place, oats: Int, turns: Int {
    if route.is_in_time(place, oats, mule.own_feed(), turns) {
      route.is_in_time(place, oats, canyon.feed(), turns)
    }
  } by {
    route.more_feed_is_in_time(place, oats, mule.own_feed(), canyon.feed(), turns)
  }
}
