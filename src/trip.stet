// The trips that a bot makes from the rim, and which of them it makes next. Nothing here has to be
// right for a bot to be safe, since `Bot.follow_trip` checks each turn before it's played.
import ./canyon { Amount, Canyon, Carrier, Seat, max_load, max_price, sack_weight }
import ./game { Action, Game }
import ./rewards { Rewards }
import ./trail { Place, climb_oats, descent_oats }

// Goes straight down through these places, and back the same way. It takes whatever mail is left
// for the deepest `sack_count` of them. A supply trip stores all its spare oats where it turns
// round.
data Trip { descent: List<Place>, sack_count: Size, is_supply: Bool = false }

// What some trips would earn, and the trail once they're over.
data Rehearsal { canyon: Canyon, may_pay: Bool, profit: Int = 0, days: Int = 0 }

// The way down that a bot in each seat takes to its first goal, which is where that way ends. They
// spread the bots over the trail, though three end at the bottom and two at dunes.
const first_descents: List<List<Place>> = [
  [:juniper, :spring, :cave, :narrows, :bottom],
  [:overlook, :fort, :terrace, :dunes, :bottom],
  [:juniper, :mine, :echo, :narrows],
  [:overlook, :spring, :terrace, :dunes],
  [:overlook, :fort, :terrace, :dunes],
  [:juniper, :mine, :echo, :narrows, :bottom],
]

const mail_trips: List<Trip> =
  descents().flat_map(descent => [1, 2].map(sack_count => Trip { descent, sack_count }))

// From any deeper, a mule has few oats to spare.
const supply_trips: List<Trip> = descents()
  .filter(descent => descent.size <= 2)
  .flat_map(descent => [0, 1].map(sack_count => Trip { descent, sack_count, is_supply: true }))

// Every way straight down from the rim to a place.
fn descents() -> List<List<Place>> {
  var found = Place.rim.neighbors().map(place => List.filled(1, place)), done = 0
  while done < found.size {
    descent = found[done]
    end = descent[descent.size - 1]
    for next in end.neighbors() {
      if next.depth > end.depth { found.push(descent + [next]) }
    }

    done += 1
  }

  found
}

// Returns the errands of the next trip for a bot at the rim, or none of them if no trip would pay.
// If `may_pay` is set, the trip can count on rivals' stores.
pub fn choose(season: Game, seat: Seat, may_pay: Bool) -> List<Action> {
  claim every errand in result { errand is not :buy(_, _) }

  trip = trip_for_first_goal(season, seat, may_pay)
    else trip_to_anywhere(season, seat, may_pay)
    else return []
  trip.errands(season.canyon.carriers[seat])
}

// Returns the trip to the seat's first goal, or one that stocks the trail for it. Returns none once
// that goal is done, and also while no such trip would work and pay.
fn trip_for_first_goal(season: Game, seat: Seat, may_pay: Bool) -> Trip? {
  descent = first_descents[seat]
  goal = descent[descent.size - 1]
  if season.canyon.carriers[seat].delivered_or_abandoned.has(goal) { return none }
  best_trip(season, seat, may_pay, next => next.is_supply or next.descent == descent)
}

fn trip_to_anywhere(season: Game, seat: Seat, may_pay: Bool) -> Trip? {
  // Rewards would draw two bots along in step. Without any, no two play alike even if they copy.
  may_copy = season.canyon.rewards == Rewards()
  best_trip(season, seat, may_pay, next => may_copy or not next.copies_rival(season, seat))
}

// Finds the mail trip that earns the most a day, with or without a supply trip before it, and
// returns whichever comes first. Both have to pass `is_candidate`.
fn best_trip(season: Game, seat: Seat, may_pay: Bool, is_candidate: fn(Trip) -> Bool) -> Trip? {
  start = Rehearsal { canyon: season.canyon, may_pay }
  var beginnings: List<(Trip?, Rehearsal)> = [(none, start)]
  for supply in supply_trips.filter(is_candidate) {
    if start.after(supply, season, seat) is some(stocked) { beginnings.push((supply, stocked)) }
  }

  candidates = mail_trips.filter(is_candidate)
  carrier = season.canyon.carriers[seat]
  var best: Trip? = none, best_profit = 0, best_days = 1
  for (supply, before) in beginnings {
    for mail in candidates {
      if carrier.delivered_or_abandoned.has(mail.end()) { continue }
      if supply is some(first) and not mail.descent.has(first.end()) { continue }
      after = before.after(mail, season, seat) else continue
      if after.profit > before.profit and after.profit * best_days > best_profit * after.days {
        (best, best_profit, best_days) = (supply else mail, after.profit, after.days)
      }
    }
  }

  best
}

fn Trip.end(self) -> Place { @descent[@descent.size - 1] }

fn Trip.sacks(self, carrier: Carrier) -> List<Place> {
  @descent.last_items(@sack_count).filter(place => not carrier.delivered_or_abandoned.has(place))
}

// The trip takes some mail, and a rival who has made the same deliveries so far is carrying just
// that.
fn Trip.copies_rival(self, season: Game, seat: Seat) -> Bool {
  carriers = season.canyon.carriers
  sacks = Set.of(@sacks(carriers[seat]))
  not sacks.is_empty() and season.seats().any(rival => {
    rival != seat
      and Set.of(carriers[rival].sacks) == sacks
      and Set.of(carriers[rival].delivered) == Set.of(carriers[seat].delivered)
  })
}

// All that the trip does, apart from picking up oats.
fn Trip.errands(self, carrier: Carrier) -> List<Action> {
  claim every errand in result { errand is not :buy(_, _) }

  sacks = @sacks(carrier)
  var errands: List<Action> = [:pack(sacks)]
  for place in @descent {
    errands.push(:go(place, false))
    if sacks.has(place) { errands.push(:deliver) }
  }

  if @is_supply {
    eaten = @descent.size * (descent_oats + climb_oats)
    errands.push(:store(Amount(max_load - sack_weight * sacks.size - eaten), max_price))
  }

  for place in reverse @descent[..@descent.size - 1] { errands.push(:go(place, false)) }
  errands + [:go(:rim, false)]
}

// Makes the trip on a copy of the trail, while rivals stand still. Returns none if the oats or the
// days would run out.
fn Rehearsal.after(self, trip: Trip, season: Game, seat: Seat) -> Rehearsal? {
  errands = trip.errands(@canyon.carriers[seat])
  days = @days + errands.count(errand => errand.ends_turn())
  if days > season.turns_left() { return none }

  var canyon = @canyon
  {
    for at, errand in errands {
      while oats_to_buy(canyon, seat, errands[at..], @may_pay) is some(amount) {
        seller = game.cheapest_seller(canyon, seat) else panic("a bot buys only what's here")
        _ = canyon.buy(seat, seller, amount)
      }

      match errand {
        :pack(sacks) => canyon.pack(seat, sacks)
        :go(to, _) => canyon.travel(seat, to)
        :deliver => _ = canyon.deliver(seat, season.would_be_first(canyon.carriers[seat].place))
        :store(amount, price) => canyon.leave_store(seat, amount, price)
        :buy(_, _) | :abandon(_) | :rescue | :wait => panic("no trip has such an errand")
      }
    }
  } catch _ {
    return none
  }

  profit = canyon.carriers[seat].coins - season.canyon.carriers[seat].coins
  Rehearsal { canyon, may_pay: @may_pay, profit, days }
}

// How many oats to buy from the cheapest seller before the first of these errands. Just before a
// step, a bot takes back as many of its oats as the rest of the trip needs. If it may pay, it also
// buys what its stores further on would leave it short of.
pub fn oats_to_buy(canyon: Canyon, seat: Seat, errands: [Action], may_pay: Bool) -> Amount? {
  require seat < canyon.carriers.size
  spec buyer = canyon.carriers[seat]
  claim may_pay or result is none or buyer.stores[Int(buyer.place)].oats > 0

  if errands.first() is not some(:go(_, _)) { return none }
  seller = try game.cheapest_seller(canyon, seat)
  if seller != seat and not may_pay { return none }

  mule = canyon.carriers[seat]
  var place = mule.place, short = -mule.oats, ahead = List<Place>()
  for errand in errands {
    :go(to, _) = errand else continue
    short += if to.depth < place.depth { climb_oats } else { descent_oats }
    ahead.push_unique(to)
    place = to
  }

  if seller != seat { short -= ahead.sum(later => mule.store_at(later).oats) }
  for_sale = canyon.carriers[seller].store_at(mule.place).oats
  Amount.of(min(for_sale, min(short, mule.room())))
}
