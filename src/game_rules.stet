// The rules that game's claims refer to. They never run, and mustn't call the code that they judge.
part of game

// The turn has gone from `seat` to the next carrier who is still playing, and has skipped nobody.
// After the last of them comes the next day, or else the end of the season.
pub spec fn Game.has_passed_turn(self, seat: Seat, day: Int) -> Bool {
  if any player in @playing { player > seat } {
    @day == day
      and @turn is some(next)
      and next > seat
      and not any player in @playing { seat < player < next }
  } else if day < season_days and not @playing.is_empty() {
    @day == day + 1 and @turn is some(next) and not any player in @playing { player < next }
  } else {
    @turn is none
  }
}

pub spec fn Game.has_unique_names(self) -> Bool {
  every later in 0..@canyon.carriers.size {
    every at in 0..later { @canyon.carriers[at].name != @canyon.carriers[later].name }
  }
}

// What a carrier may do on their turn.
pub spec fn is_allowed(canyon: Canyon, seat: Seat, action: Action) -> Bool {
  carriers = canyon.carriers
  mover = carriers.get(seat) else return false
  match action {
    :pack(sacks) => mover.can_pack(sacks)
    :buy(amount, name) => {
      mover.oats + amount + sack_weight * mover.sacks.size <= max_load
        and any owner in 0..carriers.size {
          is_seller(carriers, seat, name, owner)
            and amount <= carriers[owner].stores[Int(mover.place)].oats
        }
    }
    :abandon(address) => mover.sacks.has(address)
    :go(to, even_if_stranded) => {
      step_oats(mover.place, to) is some(eaten)
        and eaten <= mover.oats_for_step()
        and (even_if_stranded or not would_strand(canyon, seat, to))
    }
    :deliver => mover.sacks.has(mover.place)
    :store(amount, _) => mover.place != :rim and amount <= mover.oats
    :rescue => canyon.is_stranded(seat)
    :wait => true
  }
}

pub spec fn would_strand(canyon: Canyon, seat: Seat, to: Place) -> Bool {
  mover = canyon.carriers.get(seat) else return false
  eaten = step_oats(mover.place, to) else return false
  route.is_stranded(to, mover.oats_for_step() - eaten, canyon.feed())
}

// A purchase is from the owner whom the buyer named, or else from the best offer.
pub spec fn is_seller(carriers: [Carrier], buyer: Seat, name: Text?, owner: Int) -> Bool {
  named = name else return is_best_offer(carriers, buyer, owner)
  0 <= owner < carriers.size
    and carriers[owner].name == named
    and not any earlier in 0..owner { carriers[earlier].name == named }
}

// The buyer's own oats come first, then the lowest price, and then the earlier seat.
spec fn is_best_offer(carriers: [Carrier], buyer: Seat, owner: Int) -> Bool {
  if buyer >= carriers.size or owner < 0 or owner >= carriers.size { return false }
  here = Int(carriers[buyer].place)
  offer = carriers[owner].stores[here]
  if offer.oats == 0 { return false }
  if carriers[buyer].stores[here].oats > 0 { return owner == buyer }

  every rival in 0..carriers.size {
    carriers[rival].stores[here].oats == 0
      or carriers[rival].stores[here].price > offer.price
      or (carriers[rival].stores[here].price == offer.price and rival >= owner)
  }
}

// After `seat`'s move, this owner's stores have just the oats and prices that they should.
pub spec fn has_right_stores(
  now: Carrier,
  owner: Seat,
  before: [Carrier],
  seat: Seat,
  action: Action,
) -> Bool {
  mover = before.get(seat) else return false
  was = before.get(owner) else return false
  every at in 0..place_count {
    if at == Int(mover.place) and action is :store(amount, price) and owner == seat {
      now.stores[at].oats == was.stores[at].oats + amount and now.stores[at].price == price
    } else if at == Int(mover.place)
        and action is :buy(amount, name)
        and is_seller(before, seat, name, owner) {
      now.stores[at].oats == was.stores[at].oats - amount
        and now.stores[at].price == was.stores[at].price
    } else {
      now.stores[at] == was.stores[at]
    }
  }
}

// The coins that `who` gains by `seat`'s move, which are negative for a loss.
pub spec fn is_right_gain(
  gain: Int,
  who: Seat,
  before: [Carrier],
  seat: Seat,
  action: Action,
) -> Bool {
  mover = before.get(seat) else return false
  match action {
    :buy(amount, name) => every owner in 0..before.size {
      if is_seller(before, seat, name, owner) {
        cost = amount * before[owner].stores[Int(mover.place)].price
        gain == (if who == owner { cost } else { 0 }) - (if who == seat { cost } else { 0 })
      }
    }
    :go(:rim, _) if who == seat => gain == mover.receipts
    :rescue if who == seat => gain == -rescue_fee
    else => gain == 0
  }
}

// Nothing has changed, except perhaps the carrier's stores and coins.
pub spec fn is_same_mule(now: Carrier, was: Carrier) -> Bool {
  now == Carrier { ..was, stores: now.stores, coins: now.coins }
}

// What a move does to its player's own mule and receipts.
pub spec fn has_moved(now: Carrier, was: Carrier, action: Action, pay: Int) -> Bool {
  match action {
    :pack(sacks) => {
      now.oats == min(was.oats, max_load - sack_weight * sacks.size)
        and is_same_mule(now, Carrier { ..was, sacks, oats: now.oats })
    }
    :buy(amount, _) => {
      now.oats == was.oats + amount and is_same_mule(now, Carrier { ..was, oats: now.oats })
    }
    :abandon(address) => {
      has_unloaded(now, was, address) and is_same_mule(now, Carrier {
        ..was,
        sacks: now.sacks,
        delivered_or_abandoned: now.delivered_or_abandoned,
      })
    }
    :go(place, _) => {
      receipts = if place == :rim { 0 } else { was.receipts }
      step_oats(was.place, place) is some(eaten)
        and now.oats == was.oats_for_step() - eaten
        and is_same_mule(now, Carrier { ..was, place, receipts, oats: now.oats })
    }
    :deliver => {
      has_unloaded(now, was, was.place)
        and now.delivered == was.delivered + [was.place]
        and now.receipts == was.receipts + pay
        and (now.name, now.place, now.oats) == (was.name, was.place, was.oats)
    }
    :store(amount, _) => {
      now.oats == was.oats - amount and is_same_mule(now, Carrier { ..was, oats: now.oats })
    }
    :rescue => is_same_mule(now, Carrier { ..was, place: :rim, receipts: 0 })
    :wait => is_same_mule(now, was)
  }
}

spec fn has_unloaded(now: Carrier, was: Carrier, address: Place) -> Bool {
  was.sacks.find(address) is some(at)
    and now.sacks == was.sacks.without(at)
    and now.delivered_or_abandoned == was.delivered_or_abandoned + [address]
}

// No mail reached this place on an earlier day.
pub spec fn Game.is_first_at(self, place: Place) -> Bool {
  @first_mail_day.get(place) is none or @first_mail_day.get(place) == @day
}

// What a delivery there has to earn now.
pub spec fn Game.pay_due_at(self, place: Place) -> Int {
  place.pay(@is_first_at(place)) + @canyon.rewards.at(place)
}

pub spec type Danger = safe | at_risk | stranded

pub spec fn danger_of(canyon: Canyon, seat: Seat) -> Danger {
  if canyon.is_stranded(seat) { return :stranded }
  mule = canyon.carriers.get(seat) else return :safe
  if mule.oats >= trail.climb_oats * mule.place.depth { :safe } else { :at_risk }
}

pub spec fn danger_told(outlook: Outlook) -> Danger {
  match outlook {
    :safe => :safe
    :at_risk(_, _) => :at_risk
    :stranded => :stranded
  }
}

pub spec fn is_announced(seat: Seat, events: [Event]) -> Bool {
  any event in events { event is :outlook_changed(who, _) and who == seat }
}
