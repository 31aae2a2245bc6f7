// Everything on the trail, and the only code that can move an oat or a coin. Turns are game's job.
// The parts in canyon/ only read it, to plan the way home.
part canyon/planning, canyon/bot_planning

import ./rewards { Rewards }
import ./route { Leg }
import ./trail { Place, place_count }

pub const max_load = 12
pub const sack_weight = 2
pub const max_price = 10
pub const rescue_fee = 5

// A carrier's position in `Canyon.carriers`, which is also the order of play.
pub type Seat = Size
pub type Amount = Int where 1 <= it <= max_load
pub type Price = Int where 1 <= it <= max_price  // in coins for each oat

pub data Store { oats: Size = 0, price: Price = 1 }

pub data Carrier {
  name: Text,
  place: Place = :rim,
  oats: Size = 0,

  // A carrier has one sack for each place, so these list sacks by where they're going.
  sacks: List<Place> = [],                   // those on the mule
  delivered_or_abandoned: List<Place> = [],  // those that can't be packed again
  delivered: List<Place> = [],

  receipts: Int = 0,                                       // pay that becomes coins at the rim
  stores: [Store; place_count] = [Store {}; place_count],  // one for each place, mostly empty
  coins: Int = 0,                                          // negative for a debt
}

pub type Refusal =
  | no_path(from: Place, to: Place)
  | too_few_oats(needed: Int, carried: Int)
  | too_heavy(room: Int)
  | not_for_sale(available: Int)
  | at_rim
  | below_rim
  | no_mail_waiting(Place)
  | no_sack(Place)
  | not_stranded

pub type Canyon {
  pub readonly carriers: List<Carrier>,
  pub readonly rewards: Rewards,
  pub readonly issued: Int = 0,
  pub readonly eaten: Int = 0,
}
  // Every oat issued is carried, stored or eaten.
  claim @issued
    == @carriers.sum(carrier => carrier.oats + carrier.stores.sum(store => store.oats)) + @eaten
  // No mule exceeds its load.
  claim every carrier in @carriers { carrier.oats + sack_weight * carrier.sacks.size <= max_load }
  // A sack that has been delivered or abandoned is never carried again, so none is paid for twice.
  claim every carrier in @carriers { carrier.has_each_sack_once() }
  // Rewards never change.
  claim every method { @rewards == old @rewards }
  // Oats leave a store only by being bought.
  claim every method except [buy] { keeps_stores(old @carriers, @carriers) }
  // Oats are issued only for a step, and eaten only on a step or to make room for mail.
  claim every method except [travel] { @issued == old @issued }
  claim every method except [travel, pack] { @eaten == old @eaten }
  // A price changes only when a store is stocked.
  claim every method except [leave_store] { keeps_prices(old @carriers, @carriers) }
  // Coins change only by a purchase, by cashing receipts at the end of a step, or by a tow.
  claim every method except [buy, travel, rescue] { keeps_coins(old @carriers, @carriers) }
  // Receipts come only from a delivery, and go only by being cashed or by a tow.
  claim every method except [deliver, travel, rescue] { keeps_receipts(old @carriers, @carriers) }

spec fn Carrier.has_each_sack_once(self) -> Bool {
  every at, place in @sacks {
    not @delivered_or_abandoned.has(place) and not @sacks[..at].has(place)
  }
}

spec fn keeps_stores(before: [Carrier], after: [Carrier]) -> Bool {
  before.size <= after.size and every seat in 0..before.size {
    every at in 0..place_count { after[seat].stores[at].oats >= before[seat].stores[at].oats }
  }
}

spec fn keeps_prices(before: [Carrier], after: [Carrier]) -> Bool {
  before.size <= after.size and every seat in 0..before.size {
    every at in 0..place_count {
      after[seat].stores[at].price == before[seat].stores[at].price
    }
  }
}

spec fn keeps_coins(before: [Carrier], after: [Carrier]) -> Bool {
  before.size <= after.size
    and every seat in 0..before.size { after[seat].coins == before[seat].coins }
}

spec fn keeps_receipts(before: [Carrier], after: [Carrier]) -> Bool {
  before.size <= after.size
    and every seat in 0..before.size { after[seat].receipts == before[seat].receipts }
}

// Nothing of anyone else's has changed: not their mule, their stores or their money.
spec fn changes_only(seat: Seat, before: [Carrier], after: [Carrier]) -> Bool {
  after.size == before.size
    and every other in 0..before.size { other == seat or after[other] == before[other] }
}

pub fn Canyon.new(rewards: Rewards) -> Canyon { Canyon { carriers: [], rewards } }

pub fn Canyon.add_carrier(edit self, name: Str) {
  // A carrier begins at the rim, with nothing.
  claim @carriers == old @carriers + [Carrier { name }]

  @carriers.push(Carrier { name })
}

// The most oats that fit beside the mail.
pub fn Carrier.max_oats(self) -> Int { max_load - sack_weight * @sacks.size }

pub fn Carrier.room(self) -> Int { @max_oats() - @oats }

pub fn Carrier.store_at(self, place: Place) -> Store { @stores[Int(place)] }

// The oats at that place, in everyone's stores.
pub fn Canyon.feed_at(self, place: Place) -> Int {
  claim result == @feed()[Int(place)]

  @carriers.sum(owner => owner.store_at(place).oats)
}

// The oats at each place, for claims. It judges `feed_at`, so it mustn't call it.
pub spec fn Canyon.feed(self) -> [Int] {
  range_list(0, place_count).map(at => @carriers.sum(owner => owner.stores[at].oats))
}

pub spec fn Canyon.feed_less(self, place: Place, amount: Int) -> [Int] {
  @feed().with_item_at(Int(place), @feed()[Int(place)] - amount)
}

pub spec fn Carrier.oats_for_step(self) -> Int {
  if @place == :rim { max_load - sack_weight * @sacks.size } else { @oats }
}

// Takes one step. A mule that sets out from the rim first has the rest of its load filled with
// oats.
pub fn Canyon.travel(edit self, seat: Seat, to: Place) {
  require seat < @carriers.size
  spec was = (old @carriers)[seat]
  spec supply = was.oats_for_step()
  claim changes_only(seat, old @carriers, @carriers)
  claim succeeds == (trail.step_oats(was.place, to) is some(needed) and needed <= supply)

  // A step eats just what its path does. Oats are issued only at the rim, and just fill the load.
  claim if succeeds {
    trail.step_oats(was.place, to) is some(needed)
      and @eaten == old @eaten + needed
      and @issued == old @issued + supply - was.oats
      and @carriers[seat].oats == supply - needed
  }

  // The mule arrives with all its mail, and the feed on the trail is as it was.
  claim @feed() == (old self).feed()
  claim if succeeds {
    @carriers[seat].place == to
      and (@carriers[seat].sacks, @carriers[seat].delivered_or_abandoned)
        == (was.sacks, was.delivered_or_abandoned)
      and @carriers[seat].stores == was.stores
  }

  // Receipts become coins at the rim, one for one, and nowhere else.
  claim if succeeds {
    @carriers[seat].coins == was.coins + (if to == :rim { was.receipts } else { 0 })
      and @carriers[seat].receipts == if to == :rim { 0 } else { was.receipts }
  }

  claim if fails { self == old self }

  edit carrier = @carriers[seat]
  needed = trail.step_oats(carrier.place, to) else fail Refusal.no_path(carrier.place, to)
  loaded = if carrier.place == :rim { carrier.max_oats() } else { carrier.oats }
  if loaded < needed { fail Refusal.too_few_oats(needed, loaded) }

  @issued += loaded - carrier.oats
  @eaten += needed
  carrier.oats = loaded - needed
  carrier.place = to
  if to == :rim { carrier.coins += replace(edit carrier.receipts, 0) }
}

// Adds to the carrier's own store where they stand. The price applies to the whole store.
pub fn Canyon.leave_store(edit self, seat: Seat, amount: Amount, price: Price) {
  require seat < @carriers.size
  spec was = (old @carriers)[seat]
  spec here = Int(was.place)
  claim changes_only(seat, old @carriers, @carriers)
  claim succeeds == (was.place != :rim and amount <= was.oats)

  // The store here gets the oats and the price that its owner named, and no other store changes.
  claim if succeeds {
    @carriers[seat].oats == was.oats - amount
      and @carriers[seat].stores[here].oats == was.stores[here].oats + amount
      and @carriers[seat].stores[here].price == price
      and every at in 0..place_count { at == here or @carriers[seat].stores[at] == was.stores[at] }
  }

  claim if fails { self == old self }

  edit carrier = @carriers[seat]
  if carrier.place == :rim { fail Refusal.at_rim }
  if carrier.oats < amount { fail Refusal.too_few_oats(amount, carrier.oats) }

  carrier.oats -= amount
  edit store = carrier.stores[Int(carrier.place)]
  store.oats += amount
  store.price = price
}

// Buys from the owner's store where the buyer stands, and returns the cost. An owner who buys their
// own oats pays themselves, so it costs them nothing.
pub fn Canyon.buy(edit self, buyer: Seat, owner: Seat, amount: Amount) -> Int {
  require buyer < @carriers.size, owner < @carriers.size
  spec before = old @carriers
  spec here = Int(before[buyer].place)
  spec offer = before[owner].stores[here]

  // Anyone passing may buy whatever is there and fits.
  claim succeeds
    == (amount <= offer.oats
      and before[buyer].oats + amount + sack_weight * before[buyer].sacks.size <= max_load)

  // The buyer gets the oats, the owner gets the price of each, and nobody else's coins change.
  claim if succeeds {
    @carriers[buyer].oats == before[buyer].oats + amount
      and @carriers[owner].stores[here].oats == offer.oats - amount
      and result == amount * offer.price
      and every seat in 0..before.size {
        @carriers[seat].coins - before[seat].coins
          == (if seat == owner { result } else { 0 }) - (if seat == buyer { result } else { 0 })
      }
  }

  claim if succeeds { @feed() == (old self).feed_less(before[buyer].place, amount) }

  // Nobody loses oats from any other store.
  claim every seat in 0..before.size {
    every at in 0..place_count {
      (seat == owner and at == here) or @carriers[seat].stores[at] == before[seat].stores[at]
    }
  }

  claim if fails { self == old self }

  place = @carriers[buyer].place
  store = @carriers[owner].store_at(place)
  room = @carriers[buyer].room()
  if store.oats < amount { fail Refusal.not_for_sale(store.oats) }
  if room < amount { fail Refusal.too_heavy(room) }

  cost = amount * store.price
  @carriers[owner].stores[Int(place)].oats -= amount
  @carriers[owner].coins += cost
  @carriers[buyer].oats += amount
  @carriers[buyer].coins -= cost
  cost
}

// The carrier is at the rim, the sacks fit, and each is one that's still waiting there.
pub spec fn Carrier.can_pack(self, sacks: [Place]) -> Bool {
  @place == :rim and sack_weight * sacks.size <= max_load and every at, place in sacks {
    place != :rim and not @delivered_or_abandoned.has(place) and not sacks[..at].has(place)
  }
}

// Chooses the sacks for the next trip, in place of any that are on the mule. The mule eats any oats
// from its last trip that no longer fit.
pub fn Canyon.pack(edit self, seat: Seat, sacks: [Place]) {
  require seat < @carriers.size
  spec was = (old @carriers)[seat]
  claim changes_only(seat, old @carriers, @carriers)
  claim succeeds == was.can_pack(sacks)

  // The mule eats no more than it must to make room.
  claim if succeeds {
    @carriers[seat].oats == min(was.oats, max_load - sack_weight * sacks.size)
      and @eaten == old @eaten + was.oats - @carriers[seat].oats
      and @carriers[seat] == Carrier { ..was, sacks, oats: @carriers[seat].oats }
  }

  claim if fails { self == old self }

  edit carrier = @carriers[seat]
  if carrier.place != :rim { fail Refusal.below_rim }
  if sacks.size * sack_weight > max_load { fail Refusal.too_heavy(max_load) }
  for at, place in sacks {
    if place == :rim or carrier.delivered_or_abandoned.has(place) or sacks[..at].has(place) {
      fail Refusal.no_mail_waiting(place)
    }
  }

  carrier.sacks = sacks
  surplus = max(carrier.oats - carrier.max_oats(), 0)
  carrier.oats -= surplus
  @eaten += surplus
}

// Hands over the sack for the place where the carrier stands, and returns the pay on its receipt.
pub fn Canyon.deliver(edit self, seat: Seat, is_first: Bool) -> Int {
  require seat < @carriers.size
  spec was = (old @carriers)[seat]
  claim changes_only(seat, old @carriers, @carriers)
  claim succeeds == was.sacks.has(was.place)
  claim if succeeds {
    result == was.place.pay(is_first) + @rewards.at(was.place)
      and @carriers[seat].receipts == was.receipts + result
      and @carriers[seat].delivered_or_abandoned == was.delivered_or_abandoned + [was.place]
      and @carriers[seat].delivered == was.delivered + [was.place]
  }

  claim if fails { self == old self }

  place = @carriers[seat].place
  @unload_sack(seat, place)
  @carriers[seat].delivered.push(place)
  pay = @rewards.pay(place, is_first)
  @carriers[seat].receipts += pay
  pay
}

// Takes a sack off the mule for good.
pub fn Canyon.unload_sack(edit self, seat: Seat, address: Place) {
  require seat < @carriers.size
  spec was = (old @carriers)[seat]
  claim changes_only(seat, old @carriers, @carriers)
  claim succeeds == was.sacks.has(address)
  claim if succeeds {
    was.sacks.find(address) is some(at)
      and @carriers[seat].delivered_or_abandoned == was.delivered_or_abandoned + [address]
      and @carriers[seat].sacks == was.sacks.without(at)
  }

  claim if fails { self == old self }

  edit carrier = @carriers[seat]
  at = carrier.sacks.find(address) else fail Refusal.no_sack(address)
  carrier.delivered_or_abandoned.push(carrier.sacks.remove(at))
}

// The ranger tows a stranded mule to the rim. Its receipts are void, or a one-way trip would pay.
pub fn Canyon.rescue(edit self, seat: Seat) {
  require seat < @carriers.size
  spec was = (old @carriers)[seat]
  claim changes_only(seat, old @carriers, @carriers)
  claim succeeds == (old self).is_stranded(seat)

  // A tow costs the fee and the receipts. The carrier keeps their oats, sacks and stores.
  claim if succeeds {
    @carriers[seat].coins == was.coins - rescue_fee
      and @carriers[seat]
        == Carrier { ..was, place: :rim, receipts: 0, coins: @carriers[seat].coins }
  }

  claim if fails { self == old self }

  if @way_home(seat) is not none { fail Refusal.not_stranded }
  edit carrier = @carriers[seat]
  carrier.place = :rim
  carrier.receipts = 0
  carrier.coins -= rescue_fee
}
