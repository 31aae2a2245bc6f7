// Everything on the trail, and the only code that can move an oat or a coin. Turns are game's job.
import ./rewards { Rewards }
import ./route { Leg }
import ./trail { Place, place_count }

pub const max_load = 12
pub const sack_weight = 2
pub const max_price = 10
pub const rescue_fee = 5
const no_feed: [Size; place_count] = [0; place_count]

// A carrier's position in `Canyon.carriers`, which is also the order of play.
pub type Seat = Size
pub type Amount = Int where 1 <= it <= max_load
pub type Price = Int where 1 <= it <= max_price  // in coins for each oat

pub data Store { oats: Size = 0, price: Price = 1 }

pub data Carrier {
  name: Text,
  place: Place = :rim,
  oats: Size = 0,
  sacks: List<Place> = [],  // where each sack on the mule is going
  closed: List<Place> = [],  // places whose one sack has been delivered or abandoned
  delivered: List<Place> = [],  // those of them whose sack was delivered
  receipts: Int = 0,  // pay that becomes coins at the rim
  stores: [Store; place_count] = [Store {}; place_count],  // one for each place, mostly empty
  coins: Int = 0,  // negative for a debt
}

pub type Refusal =
  | no_path(from: Place, to: Place)
  | too_few_oats(needed: Int, carried: Int)
  | too_heavy(room: Int)
  | not_for_sale(available: Int)
  | at_rim
  | below_rim
  | no_mail_waiting(Place)
  | no_sack(Place)
  | not_stranded

pub type Outlook =
  | safe  // The mule carries enough oats to climb out.
  | at_risk(oats_short: Int, stores: List<Place>)
  | stranded

// The way home that a carrier is shown.
pub data Plan { legs: List<Leg>, sacks_to_abandon: Int }

pub type Canyon {
  pub readonly carriers: List<Carrier>,
  pub readonly rewards: Rewards = Rewards(),
  pub readonly issued: Int = 0,
  pub readonly eaten: Int = 0,
}
  // Every oat issued is carried, stored or eaten.
  claim @issued
    == @carriers.sum(carrier => carrier.oats + carrier.stores.sum(store => store.oats)) + @eaten
  // No mule exceeds its load.
  claim every carrier in @carriers { carrier.oats + sack_weight * carrier.sacks.size <= max_load }
  // A sack that has been delivered or abandoned is never carried again, so none is paid for twice.
  claim every carrier in @carriers { carrier.has_each_sack_once() }
  // Rewards never change.
  claim every method { @rewards == old @rewards }
  // Oats leave a store only by being bought.
  claim every method except [buy] { keeps_stores(old @carriers, @carriers) }
  // Oats are issued only for a step, and eaten only on a step or to make room for mail.
  claim every method except [travel] { @issued == old @issued }
  claim every method except [travel, pack] { @eaten == old @eaten }
  // A price changes only when a store is stocked.
  claim every method except [leave_store] { keeps_prices(old @carriers, @carriers) }
  // Coins change only by a purchase, by cashing receipts at the end of a step, or by a tow.
  claim every method except [buy, travel, rescue] { keeps_coins(old @carriers, @carriers) }
  // Receipts come only from a delivery, and go only by being cashed or by a tow.
  claim every method except [deliver, travel, rescue] { keeps_receipts(old @carriers, @carriers) }

spec fn Carrier.has_each_sack_once(self) -> Bool {
  every at, place in @sacks { not @closed.has(place) and not @sacks[..at].has(place) }
}

spec fn keeps_stores(before: [Carrier], after: [Carrier]) -> Bool {
  before.size <= after.size and every seat in 0..before.size {
    every at in 0..place_count { after[seat].stores[at].oats >= before[seat].stores[at].oats }
  }
}

spec fn keeps_prices(before: [Carrier], after: [Carrier]) -> Bool {
  before.size <= after.size and every seat in 0..before.size {
    every at in 0..place_count {
      after[seat].stores[at].price == before[seat].stores[at].price
    }
  }
}

spec fn keeps_coins(before: [Carrier], after: [Carrier]) -> Bool {
  before.size <= after.size
    and every seat in 0..before.size { after[seat].coins == before[seat].coins }
}

spec fn keeps_receipts(before: [Carrier], after: [Carrier]) -> Bool {
  before.size <= after.size
    and every seat in 0..before.size { after[seat].receipts == before[seat].receipts }
}

// Nothing of anyone else's has changed: not their mule, their stores or their money.
spec fn changes_only(seat: Seat, before: [Carrier], after: [Carrier]) -> Bool {
  after.size == before.size
    and every other in 0..before.size { other == seat or after[other] == before[other] }
}

pub fn Canyon.new(rewards: Rewards = Rewards()) -> Canyon { Canyon { carriers: [], rewards } }

pub fn Canyon.add_carrier(edit self, name: Str) {
  // A carrier begins at the rim, with nothing.
  claim @carriers == old @carriers + [Carrier { name }]

  @carriers.push(Carrier { name })
}

// The most oats that fit beside the mail.
pub fn Carrier.max_oats(self) -> Int { max_load - sack_weight * @sacks.size }

pub fn Carrier.room(self) -> Int { @max_oats() - @oats }

pub fn Carrier.store_at(self, place: Place) -> Store { @stores[Int(place)] }

pub spec fn Carrier.oats_for_step(self) -> Int {
  if @place == :rim { max_load - sack_weight * @sacks.size } else { @oats }
}

// Takes one step. A mule that sets out from the rim first has the rest of its load filled with
// oats.
pub fn Canyon.travel(edit self, seat: Seat, to: Place) {
  require seat < @carriers.size
  spec was = (old @carriers)[seat]
  spec supply = was.oats_for_step()
  claim changes_only(seat, old @carriers, @carriers)
  claim succeeds == (trail.step_oats(was.place, to) is some(needed) and needed <= supply)

  // A step eats just what its path does. Oats are issued only at the rim, and just fill the load.
  claim if succeeds {
    trail.step_oats(was.place, to) is some(needed)
      and @eaten == old @eaten + needed
      and @issued == old @issued + supply - was.oats
      and @carriers[seat].oats == supply - needed
  }

  // The mule arrives with all its mail, and the feed on the trail is as it was.
  claim @feed() == (old self).feed()
  claim if succeeds {
    @carriers[seat].place == to
      and (@carriers[seat].sacks, @carriers[seat].closed) == (was.sacks, was.closed)
      and @carriers[seat].stores == was.stores
  }

  // Receipts become coins at the rim, one for one, and nowhere else.
  claim if succeeds {
    @carriers[seat].coins == was.coins + (if to == :rim { was.receipts } else { 0 })
      and @carriers[seat].receipts == if to == :rim { 0 } else { was.receipts }
  }

  // Below the rim, a step is fed only from the mule's own load.
  claim if succeeds and (old @carriers)[seat].place != :rim {
    @issued == old @issued and @carriers[seat].oats < (old @carriers)[seat].oats
  }

  claim if fails { self == old self }

  edit carrier = @carriers[seat]
  needed = trail.step_oats(carrier.place, to) else fail Refusal.no_path(carrier.place, to)
  loaded = if carrier.place == :rim { carrier.max_oats() } else { carrier.oats }
  if loaded < needed { fail Refusal.too_few_oats(needed, loaded) }

  @issued += loaded - carrier.oats
  @eaten += needed
  carrier.oats = loaded - needed
  carrier.place = to
  if to == :rim { carrier.coins += replace(edit carrier.receipts, 0) }
}

// Adds to the carrier's own store where they stand. The price applies to the whole store.
pub fn Canyon.leave_store(edit self, seat: Seat, amount: Amount, price: Price) {
  require seat < @carriers.size
  spec was = (old @carriers)[seat]
  spec here = Int(was.place)
  claim changes_only(seat, old @carriers, @carriers)
  claim succeeds == (was.place != :rim and amount <= was.oats)

  // The store here gets the oats and the price that its owner named, and no other store changes.
  claim if succeeds {
    @carriers[seat].oats == was.oats - amount
      and @carriers[seat].stores[here].oats == was.stores[here].oats + amount
      and @carriers[seat].stores[here].price == price
      and every at in 0..place_count { at == here or @carriers[seat].stores[at] == was.stores[at] }
  }

  claim if fails { self == old self }

  edit carrier = @carriers[seat]
  if carrier.place == :rim { fail Refusal.at_rim }
  if carrier.oats < amount { fail Refusal.too_few_oats(amount, carrier.oats) }

  carrier.oats -= amount
  edit store = carrier.stores[Int(carrier.place)]
  store.oats += amount
  store.price = price
}

// Buys from the owner's store where the buyer stands, and returns the cost. An owner who buys their
// own oats pays themselves, so it costs them nothing.
pub fn Canyon.buy(edit self, buyer: Seat, owner: Seat, amount: Amount) -> Int {
  require buyer < @carriers.size, owner < @carriers.size
  spec before = old @carriers
  spec here = Int(before[buyer].place)
  spec offer = before[owner].stores[here]

  // Anyone passing may buy whatever is there and fits.
  claim succeeds
    == (amount <= offer.oats
      and before[buyer].oats + amount + sack_weight * before[buyer].sacks.size <= max_load)

  // The buyer gets the oats, the owner gets the price of each, and nobody else's coins change.
  claim if succeeds {
    @carriers[buyer].oats == before[buyer].oats + amount
      and @carriers[owner].stores[here].oats == offer.oats - amount
      and result == amount * offer.price
      and every seat in 0..before.size {
        @carriers[seat].coins - before[seat].coins
          == (if seat == owner { result } else { 0 }) - (if seat == buyer { result } else { 0 })
      }
  }

  claim if succeeds { @feed() == (old self).feed_less(before[buyer].place, amount) }

  // Nobody loses oats from any other store.
  claim every seat in 0..before.size {
    every at in 0..place_count {
      (seat == owner and at == here) or @carriers[seat].stores[at] == before[seat].stores[at]
    }
  }

  claim if fails { self == old self }

  place = @carriers[buyer].place
  store = @carriers[owner].store_at(place)
  room = @carriers[buyer].room()
  if store.oats < amount { fail Refusal.not_for_sale(store.oats) }
  if room < amount { fail Refusal.too_heavy(room) }

  cost = amount * store.price
  @carriers[owner].stores[Int(place)].oats -= amount
  @carriers[owner].coins += cost
  @carriers[buyer].oats += amount
  @carriers[buyer].coins -= cost
  cost
}

// The carrier is at the rim, the sacks fit, and each is one that's still waiting there.
pub spec fn Carrier.can_pack(self, sacks: [Place]) -> Bool {
  @place == :rim and sack_weight * sacks.size <= max_load and every at, place in sacks {
    place != :rim and not @closed.has(place) and not sacks[..at].has(place)
  }
}

// Chooses the sacks for the next trip, in place of any that are on the mule. The mule eats any oats
// from its last trip that no longer fit.
pub fn Canyon.pack(edit self, seat: Seat, sacks: [Place]) {
  require seat < @carriers.size
  spec was = (old @carriers)[seat]
  claim changes_only(seat, old @carriers, @carriers)
  claim succeeds == was.can_pack(sacks)

  // The mule eats no more than it must to make room.
  claim if succeeds {
    @carriers[seat].oats == min(was.oats, max_load - sack_weight * sacks.size)
      and @eaten == old @eaten + was.oats - @carriers[seat].oats
      and @carriers[seat] == Carrier { ..was, sacks, oats: @carriers[seat].oats }
  }

  claim if fails { self == old self }

  edit carrier = @carriers[seat]
  if carrier.place != :rim { fail Refusal.below_rim }
  if sacks.size * sack_weight > max_load { fail Refusal.too_heavy(max_load) }
  for at, place in sacks {
    if place == :rim or carrier.closed.has(place) or sacks[..at].has(place) {
      fail Refusal.no_mail_waiting(place)
    }
  }

  carrier.sacks = sacks
  surplus = max(carrier.oats - carrier.max_oats(), 0)
  carrier.oats -= surplus
  @eaten += surplus
}

// Hands over the sack for the place where the carrier stands, and returns the pay on its receipt.
pub fn Canyon.deliver(edit self, seat: Seat, is_first: Bool) -> Int {
  require seat < @carriers.size
  spec was = (old @carriers)[seat]
  claim changes_only(seat, old @carriers, @carriers)
  claim succeeds == was.sacks.has(was.place)
  claim if succeeds {
    result == was.place.pay(is_first) + @rewards.at(was.place)
      and @carriers[seat].receipts == was.receipts + result
      and @carriers[seat].closed == was.closed + [was.place]
      and @carriers[seat].delivered == was.delivered + [was.place]
  }

  claim if fails { self == old self }

  place = @carriers[seat].place
  @unload_sack(seat, place)
  @carriers[seat].delivered.push(place)
  pay = @rewards.pay(place, is_first)
  @carriers[seat].receipts += pay
  pay
}

// Takes a sack off the mule for good.
pub fn Canyon.unload_sack(edit self, seat: Seat, address: Place) {
  require seat < @carriers.size
  spec was = (old @carriers)[seat]
  claim changes_only(seat, old @carriers, @carriers)
  claim succeeds == was.sacks.has(address)
  claim if succeeds {
    was.sacks.find(address) is some(at)
      and @carriers[seat].closed == was.closed + [address]
      and @carriers[seat].sacks == was.sacks.without(at)
  }

  claim if fails { self == old self }

  edit carrier = @carriers[seat]
  at = carrier.sacks.find(address) else fail Refusal.no_sack(address)
  carrier.closed.push(carrier.sacks.remove(at))
}

// The oats at each place, in everyone's stores.
pub spec fn Canyon.feed(self) -> [Int] {
  range_list(0, place_count).map(at => @carriers.sum(owner => owner.stores[at].oats))
}

pub spec fn Canyon.feed_less(self, place: Place, amount: Int) -> [Int] {
  @feed().with_item_at(Int(place), @feed()[Int(place)] - amount)
}

// No route home works with the feed that's now in everyone's stores.
pub spec fn Canyon.is_stranded(self, seat: Seat) -> Bool {
  carrier = @carriers.get(seat) else return false
  route.is_stranded(carrier.place, carrier.oats, @feed())
}

// Some route home takes at most that many turns, with the feed that's now in everyone's stores.
pub spec fn Canyon.is_in_time(self, seat: Seat, turns: Int) -> Bool {
  carrier = @carriers.get(seat) else return false
  route.is_in_time(carrier.place, carrier.oats, @feed(), turns)
}

pub spec fn Carrier.own_feed(self) -> [Int] {
  range_list(0, place_count).map(at => @stores[at].oats)
}

// Some route home takes at most that many turns, and uses only the carrier's own oats.
pub spec fn Canyon.is_in_time_alone(self, seat: Seat, turns: Int) -> Bool {
  carrier = @carriers.get(seat) else return false
  route.is_in_time(carrier.place, carrier.oats, carrier.own_feed(), turns)
}

// A mule with no mail can walk through these places to the rim, buying what fits as it goes, and
// no route home has fewer steps.
pub spec fn Canyon.is_shortest_way(self, seat: Seat, way: [Place]) -> Bool {
  carrier = @carriers.get(seat) else return false
  route.leads_home(carrier.place, carrier.oats, @feed(), way, max_load)
    and route.takes_at_least(carrier.place, carrier.oats, @feed(), way.size)
}

// Returns the places on a shortest way home. It takes no account of the mail, unlike `plan_home`.
pub fn Canyon.way_home(self, seat: Seat) -> List<Place>? {
  require seat < @carriers.size
  claim (result is none) == @is_stranded(seat)
  claim if result is some(way) { @is_shortest_way(seat, way) }

  route.way_home(@position(seat))
}

pub fn Canyon.can_get_home(self, seat: Seat, turns: Int) -> Bool {
  require seat < @carriers.size
  spec mule = @carriers[seat]
  claim result == @is_in_time(seat, turns)

  way = @way_home(seat) else return false
  proof route.has_legs(mule.place, mule.oats, @feed(), way, max_load)
  prove every legs: [Leg] {
    if route.walks_home(mule.place, mule.oats, @feed(), legs, max_load) {
      @is_in_time(seat, legs.size)
    }
  } by {
    route.legs_are_in_time(mule.place, mule.oats, @feed(), legs, max_load)
  }

  way.size <= turns
}

// The most steps that the way home could take after a step from below the rim to `to`, whatever the
// carrier buys first. Returns none if no such step leaves a way home.
pub fn Canyon.most_steps_home_after(self, seat: Seat, to: Place) -> Int? {
  require seat < @carriers.size

  start = @position(seat)
  eaten = try trail.step_oats(start.place, to)
  here = Int(start.place)

  // Buying more never makes the way longer, so the smallest purchase that works is the worst.
  for bought in max(eaten - start.oats, 0)..=min(start.feed[here], max_load - start.oats) {
    var next = route.Position { place: to, oats: start.oats + bought - eaten, feed: start.feed }
    next.feed[here] -= bought
    if route.way_home(next) is some(way) { return way.size }
  }

  none
}

fn Canyon.position(self, seat: Seat) -> route.Position {
  require seat < @carriers.size
  claim result.place == @carriers[seat].place and result.oats == @carriers[seat].oats
  claim result.feed == @feed()

  var feed = no_feed
  for at in 0..place_count { feed[at] = @carriers.sum(owner => owner.stores[at].oats) }
  carrier = @carriers[seat]
  route.Position { place: carrier.place, oats: carrier.oats, feed }
}

// The mule gets home by these purchases and steps, once it has dropped that many sacks.
pub spec fn Canyon.walks_home(self, seat: Seat, legs: [Leg], dropped: Int) -> Bool {
  mule = @carriers.get(seat) else return false
  max_oats = max_load - sack_weight * (mule.sacks.size - dropped)
  route.walks_home(mule.place, mule.oats, @feed(), legs, max_oats)
}

// Of all the shortest ways home, returns one that needs the fewest sacks abandoned.
pub fn Canyon.plan_home(self, seat: Seat) -> Plan? {
  require seat < @carriers.size
  spec mule = @carriers[seat]
  claim (result is none) == @is_stranded(seat)

  // The plan works, and no route home is shorter.
  claim if result is some(plan) {
    0 <= plan.sacks_to_abandon <= mule.sacks.size
      and @walks_home(seat, plan.legs, plan.sacks_to_abandon)
      and route.takes_at_least(mule.place, mule.oats, @feed(), plan.legs.size)
  }

  // Nobody is told to abandon more sacks than some way that's just as short needs.
  claim if result is some(plan) {
    every fewer in 0..plan.sacks_to_abandon {
      every other: [Leg] {
        if @walks_home(seat, other, fewer) { other.size > plan.legs.size }
      }
    }
  }

  shortest = try @way_home(seat)
  carrier = @carriers[seat]
  start = @position(seat)
  for dropped in 0..carrier.sacks.size + 1 {
    max_oats = carrier.max_oats() + sack_weight * dropped
    legs = route.legs_home(start, max_oats, shortest.size) else continue
    return Plan { legs, sacks_to_abandon: dropped }
  }

  proof route.has_legs(mule.place, mule.oats, @feed(), shortest, max_load)
  prove false  // So this is never reached.
  panic("a mule with no mail can follow a shortest way")
}

// Of the ways home that are as short as the plan and keep as much mail, returns the first leg of
// one that buys the least here. The carrier is below the rim.
pub fn Canyon.thriftiest_leg(self, seat: Seat, plan: Plan) -> Leg {
  require seat < @carriers.size
  spec mule = @carriers[seat]
  proved require plan.legs.size > 0 and @walks_home(seat, plan.legs, plan.sacks_to_abandon)
  claim result.bought <= plan.legs[0].bought
  claim if result.bought == 0 { mule.steps_in_time(result.to, @feed(), plan.legs.size) }

  start = @position(seat)
  max_oats = @carriers[seat].max_oats() + sack_weight * plan.sacks_to_abandon
  for bought in 0..plan.legs[0].bought {
    for to in Place.all {
      next = start.step(bought, to) else continue
      rest = route.legs_home(next, max_oats, plan.legs.size - 1) else continue
      proof route.legs_are_in_time(to, next.oats, next.feed, rest, max_oats)
      return Leg { bought, to }
    }
  }

  proof route.legs_are_in_time(mule.place, mule.oats, @feed(), plan.legs, max_oats)
  plan.legs[0]
}

// The mule has the oats for this step, which begins a route home of at most that many turns.
pub spec fn Carrier.steps_in_time(self, to: Place, feed: [Int], turns: Int) -> Bool {
  trail.step_oats(@place, to) is some(eaten)
    and eaten <= @oats
    and route.is_in_time(to, @oats - eaten, feed, turns - 1)
}

// The trail with nobody else's stores on it. The carrier has seat 0 there.
pub fn Canyon.without_rivals(self, seat: Seat) -> Canyon {
  require seat < @carriers.size
  claim result.carriers == [@carriers[seat]] and result.feed() == @carriers[seat].own_feed()

  carrier = @carriers[seat]
  issued = carrier.oats + carrier.stores.sum(store => store.oats)
  Canyon { carriers: [carrier], rewards: @rewards, issued }
}

pub fn Plan.places(self) -> List<Place> { @legs.map(leg => leg.to) }

pub fn Canyon.outlook(self, seat: Seat) -> Outlook {
  require seat < @carriers.size
  spec mule = @carriers[seat]
  claim (result is :stranded) == @is_stranded(seat)
  claim (result is :safe) == (mule.oats >= trail.climb_oats * mule.place.depth)

  // Whoever is called safe gets home even if rivals buy every oat on the trail.
  claim if result is :safe { not route.is_stranded(mule.place, mule.oats, no_feed) }

  // A warning gives the shortfall, and names the places that have feed on the way that's shown.
  claim if result is :at_risk(short, named) and @plan_home(seat) returns some(shown) {
    short == trail.climb_oats * mule.place.depth - mule.oats and every place: Place {
      named.has(place)
        == ((place == mule.place or any leg in shown.legs { leg.to == place })
          and @feed()[Int(place)] > 0)
    }
  }

  prove if mule.oats >= trail.climb_oats * mule.place.depth {
    not @is_stranded(seat) and not route.is_stranded(mule.place, mule.oats, no_feed)
  } by {
    route.climb_works(mule.place, mule.oats, @feed())
    route.climb_works(mule.place, mule.oats, no_feed)
  }

  carrier = @carriers[seat]
  oats_short = carrier.place.oats_to_rim() - carrier.oats
  if oats_short <= 0 { return :safe }

  plan = @plan_home(seat) else return :stranded
  way = plan.places()
  stores =
    Place.all.filter(place => (place == carrier.place or way.has(place)) and @has_feed(place))
  :at_risk(oats_short, stores)
}

fn Canyon.has_feed(self, place: Place) -> Bool {
  @carriers.any(owner => owner.store_at(place).oats > 0)
}

// The ranger tows a stranded mule to the rim. Its receipts are void, or a one-way trip would pay.
pub fn Canyon.rescue(edit self, seat: Seat) {
  require seat < @carriers.size
  spec was = (old @carriers)[seat]
  claim changes_only(seat, old @carriers, @carriers)
  claim succeeds == (old self).is_stranded(seat)

  // A tow costs the fee and the receipts. The carrier keeps their oats, sacks and stores.
  claim if succeeds {
    @carriers[seat].coins == was.coins - rescue_fee
      and @carriers[seat]
        == Carrier { ..was, place: :rim, receipts: 0, coins: @carriers[seat].coins }
  }

  claim if fails { self == old self }

  if @way_home(seat) is not none { fail Refusal.not_stranded }
  edit carrier = @carriers[seat]
  carrier.place = :rim
  carrier.receipts = 0
  carrier.coins -= rescue_fee
}
