// The rules that bot's claims refer to. They never run, and mustn't call the code that they judge.
part of bot

// The turns that the carrier to move has left, counting this one.
spec fn turns_of(season: Game) -> Int { game.season_days - season.day + 1 }

// The same carriers are playing for the same rewards, and no mule but this seat's has changed.
spec fn moves_only(seat: Seat, before: Game, after: Game) -> Bool {
  was = before.canyon.carriers
  now = after.canyon.carriers
  after.playing == before.playing
    and after.canyon.rewards == before.canyon.rewards
    and now.size == was.size
    and every at in 0..was.size {
      now[at].name == was[at].name and (at == seat or game.is_same_mule(now[at], was[at]))
    }
}

spec fn is_mid_turn(seat: Seat, before: Game, after: Game) -> Bool {
  moves_only(seat, before, after) and after.turn == seat and after.day == before.day
}

pub spec fn has_taken_turn(seat: Seat, before: Game, after: Game) -> Bool {
  moves_only(seat, before, after) and after.has_passed_turn(seat, before.day)
}

// The mule is as far from home as it was.
spec fn has_same_ways(seat: Seat, before: Game, after: Game) -> Bool {
  after.canyon.is_stranded(seat) == before.canyon.is_stranded(seat) and every turns: Int {
    after.canyon.is_in_time(seat, turns) == before.canyon.is_in_time(seat, turns)
  }
}

// Its turn hasn't left the carrier stranded, or too late to get home, unless they were already.
spec fn keeps_way_home(seat: Seat, before: Game, after: Game) -> Bool {
  (before.canyon.is_stranded(seat) or not after.canyon.is_stranded(seat))
    and if before.canyon.is_in_time(seat, turns_of(before)) {
      after.canyon.is_in_time(seat, turns_of(before) - 1)
    }
}

spec fn keeps_own_way_home(seat: Seat, before: Game, after: Game) -> Bool {
  if before.canyon.is_in_time_alone(seat, turns_of(before)) {
    after.canyon.is_in_time_alone(seat, turns_of(before) - 1)
  }
}

// The action buys nothing of a rival's, unless the carrier's own oats can't get them home in time.
spec fn is_fair(season: Game, seat: Seat, action: Action) -> Bool {
  :buy(_, name) = action else return true
  if not season.canyon.is_in_time_alone(seat, turns_of(season)) { return true }
  every owner in 0..season.canyon.carriers.size {
    if game.is_seller(season.canyon.carriers, seat, name, owner) { owner == seat }
  }
}

spec fn cost_to(season: Game, seat: Seat, owner: Seat, amount: Int) -> Int {
  buyer = season.canyon.carriers.get(seat) else return 0
  seller = season.canyon.carriers.get(owner) else return 0
  if owner == seat { 0 } else { amount * seller.stores[Int(buyer.place)].price }
}

// The purchase can be made, and strands a rival who is playing, for less than their receipts.
spec fn is_ambush(season: Game, seat: Seat, owner: Seat, amount: Int) -> Bool {
  carriers = season.canyon.carriers
  buyer = carriers.get(seat) else return false
  seller = carriers.get(owner) else return false
  amount <= seller.stores[Int(buyer.place)].oats
    and buyer.oats + amount + sack_weight * buyer.sacks.size <= max_load
    and any rival in season.playing {
      rival != seat
        and carriers.get(rival) is some(mule)
        and cost_to(season, seat, owner, amount) < mule.receipts
        and not season.canyon.is_stranded(rival)
        and route.is_stranded(mule.place, mule.oats, season.canyon.feed_less(buyer.place, amount))
    }
}

// If this purchase is an ambush, one that costs no more has been found.
spec fn is_no_dearer(found: Ambush?, season: Game, seat: Seat, owner: Seat, amount: Int) -> Bool {
  if is_ambush(season, seat, owner, amount) {
    found is some(ambush) and ambush.cost <= cost_to(season, seat, owner, amount)
  }
}
