// How a bot gets home before the season ends, from wherever it is.
import ./canyon { Amount, Canyon, Plan, Seat }
import ./game { Action, Game }
import ./route { Leg }

// A way home, and a first leg that does as well as its own but may buy less.
data Way { plan: Plan, thriftiest: Leg }

// Returns the next thing to do on this turn. It uses rivals' oats only if the bot's own can't get
// it home in time, and waits if theirs can't either.
pub fn next_action(season: Game, seat: Seat) -> Action {
  mule = season.canyon.carriers[seat]
  if mule.place == :rim { return :wait }

  turns = season.turns_left()
  way = way_within(season.canyon.without_rivals(seat), 0, turns)
    else way_within(season.canyon, seat, turns)
    else return :wait
  if mule.sacks.has(mule.place) and way.plan.legs.size < turns { return :deliver }

  // Its own oats cost nothing, and any that it leaves here might have to be bought further on.
  useful = min(way.plan.legs[0].bought, mule.place.oats_to_rim() - mule.oats)
  free = min(mule.store_at(mule.place).oats, min(useful, mule.room()))
  wanted = max(way.thriftiest.bought, free)
  if wanted == 0 { return :go(way.thriftiest.to, false) }
  if wanted > mule.room() {
    return :abandon(mule.sacks.min_by(place => place.depth) else panic("the way fits the load"))
  }

  seller = season.cheapest_seller(seat) catch _ { panic("the way buys only what's here") }
  :buy(Amount(min(wanted, season.canyon.carriers[seller].store_at(mule.place).oats)), none)
}

fn way_within(canyon: Canyon, seat: Seat, turns: Int) -> Way? {
  plan = try canyon.plan_home(seat)
  if plan.legs.size > turns { return none }
  Way { plan, thriftiest: canyon.thriftiest_leg(seat, plan) }
}
