// The rules that game's claims refer to. They never run, and mustn't call the code that they judge.
part of game

// The turn has gone from `seat` to the next carrier who is still playing, and has skipped nobody.
// After the last of them comes the next day, or else the end of the season.
pub spec fn Game.has_passed_turn(self, seat: Seat, day: Int) -> Bool {
  if any player in @playing { player > seat } {
    @day == day
      and @turn is some(next)
      and next > seat
      and not any player in @playing { seat < player < next }
  } else if day < season_days and not @playing.is_empty() {
    @day == day + 1 and @turn is some(next) and not any player in @playing { player < next }
  } else {
    @turn is none
  }
}

// What a carrier may do on their turn.
pub spec fn is_allowed(canyon: Canyon, seat: Seat, action: Action) -> Bool {
  carriers = canyon.carriers
  mover = carriers.get(seat) else return false
  match action {
    :pack(sacks) => mover.can_pack(sacks)
    :buy(amount, name) => {
      mover.oats + amount + sack_weight * mover.sacks.size <= max_load
        and any owner in 0..carriers.size {
          is_seller(carriers, seat, name, owner)
            and amount <= carriers[owner].stores[Int(mover.place)].oats
        }
    }
    :abandon(address) => mover.sacks.has(address)
    :go(to, even_if_stranded) => {
      step_oats(mover.place, to) is some(eaten)
        and eaten <= mover.oats_for_step()
        and (even_if_stranded or not would_strand(canyon, seat, to))
    }
    :deliver => mover.sacks.has(mover.place)
    :store(amount, _) => mover.place != :rim and amount <= mover.oats
    :rescue => canyon.is_stranded(seat)
    :wait => true
  }
}

pub spec fn would_strand(canyon: Canyon, seat: Seat, to: Place) -> Bool {
  mover = canyon.carriers.get(seat) else return false
  eaten = step_oats(mover.place, to) else return false
  route.is_stranded(to, mover.oats_for_step() - eaten, canyon.feed())
}

// A purchase is from the owner whom the buyer named, or else from the best offer.
pub spec fn is_seller(carriers: [Carrier], buyer: Seat, name: Text?, owner: Int) -> Bool {
  named = name else return is_best_offer(carriers, buyer, owner)
  0 <= owner < carriers.size
    and carriers[owner].name == named
    and not any earlier in 0..owner { carriers[earlier].name == named }
}

// The buyer's own oats come first, then the lowest price, and then the earlier seat.
spec fn is_best_offer(carriers: [Carrier], buyer: Seat, owner: Int) -> Bool {
  if buyer >= carriers.size or owner < 0 or owner >= carriers.size { return false }
  here = Int(carriers[buyer].place)
  offer = carriers[owner].stores[here]
  if offer.oats == 0 { return false }
  if carriers[buyer].stores[here].oats > 0 { return owner == buyer }

  every rival in 0..carriers.size {
    carriers[rival].stores[here].oats == 0
      or carriers[rival].stores[here].price > offer.price
      or (carriers[rival].stores[here].price == offer.price and rival >= owner)
  }
}
