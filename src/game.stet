// One season: whose turn it is, what they may do with it, and who wins.
part game_rules

import ./canyon { Amount, Canyon, Carrier, Outlook, Price, Seat, max_load, rescue_fee, sack_weight }
import ./rewards { Rewards }
import ./route
import ./trail { Place, place_count, step_oats }

pub const season_days = 30

pub type Action =
  | pack(List<Place>)
  | buy(Amount, owner: Text?)
  | abandon(Place)
  | go(Place, even_if_stranded: Bool)
  | deliver
  | store(Amount, Price)
  | rescue
  | wait

// What everyone in the game is told.
pub type Event =
  | packed(Seat, List<Place>)
  | bought(buyer: Seat, owner: Seat, amount: Int, cost: Int)
  | abandoned(Seat, Place)
  | traveled(Seat, from: Place, to: Place)
  | cashed(Seat, coins: Int)
  | delivered(Seat, pay: Int, is_first: Bool)
  | stored(Seat, amount: Int, price: Int)
  | rescued(Seat)
  | waited(Seat)
  | outlook_changed(Seat, Outlook)

pub type Refusal = not_your_turn | would_be_stranded(Place) | no_such_carrier | no_store_here

pub type Game {
  pub readonly canyon: Canyon,
  pub readonly day: Int = 1,
  pub readonly turn: Seat? = 0,      // none once the game is over
  pub readonly playing: List<Seat>,  // those who haven't retired, in order
  first_mail_day: Map<Place, Int> = Map(),
}
  // The turn is always that of someone who is still playing.
  claim if @turn is some(seat) { @playing.has(seat) }
  // The game goes on until its last day, unless everyone has retired.
  claim 1 <= @day <= season_days
  claim @turn is not none or @day == season_days or @playing.is_empty()
  claim every seat in @playing { seat < @canyon.carriers.size }
  claim every later in 0..@playing.size {
    every at in 0..later { @playing[at] < @playing[later] }
  }
  // Nobody is put out of the game except by retiring, and only that or a move passes the turn.
  claim every method except [retire] { @playing == old @playing }
  claim every method except [play, retire] { @turn == old @turn and @day == old @day }
  // Rewards never change during a season.
  claim every method { @canyon.rewards == (old @canyon).rewards }
  // Only a move changes anything on the trail.
  claim every pub method except [play] {
    @canyon == old @canyon and @first_mail_day == old @first_mail_day
  }

pub fn Game.new(names: [Text], rewards: Rewards) -> Game {
  require not names.is_empty()
  claim result.day == 1 and result.turn == 0 and result.first_mail_day.is_empty()
  claim result.playing.size == names.size and every at, seat in result.playing { seat == at }
  claim result.canyon.carriers == names.map(name => Carrier { name })
  claim result.canyon.rewards == rewards

  var canyon = Canyon(rewards)
  for name in names { canyon.add_carrier(name) }
  Game { canyon, playing: List.filled_by(names.size, seat => seat) }
}

// For the carrier whose turn it is, counting this one.
pub fn Game.turns_left(self) -> Int { season_days - @day + 1 }

pub fn Action.ends_turn(self) -> Bool {
  match self {
    :pack(_) | :buy(_, _) | :abandon(_) => false
    :go(_, _) | :deliver | :store(_, _) | :rescue | :wait => true
  }
}

// Returns what happened, and then a warning or an all-clear for each carrier that it affects.
pub fn Game.play(edit self, seat: Seat, action: Action) -> List<Event> {
  claim succeeds == (old @turn == seat and is_allowed(old @canyon, seat, action))
  claim if fails { identical(self, old self) }

  // A move does just what its player asked for, to every store, every purse and every mule.
  spec before = (old @canyon).carriers
  claim @canyon.carriers.size == before.size
  claim if succeeds {
    every owner in 0..before.size {
      has_right_stores(@canyon.carriers[owner], owner, before, seat, action)
    }
  }

  claim if succeeds {
    every who in 0..before.size {
      is_right_gain(@canyon.carriers[who].coins - before[who].coins, who, before, seat, action)
    }
  }

  claim if succeeds {
    match action {
      :buy(amount, _) => @canyon.feed() == (old @canyon).feed_less(before[seat].place, amount)
      :store(_, _) => true
      else => @canyon.feed() == (old @canyon).feed()
    }
  }

  claim every rival in 0..before.size {
    rival == seat or is_same_mule(@canyon.carriers[rival], before[rival])
  }

  claim if succeeds {
    has_moved(
      @canyon.carriers[seat],
      before[seat],
      action,
      (old self).pay_due_at(before[seat].place),
    )
  }

  claim if succeeds {
    @canyon.issued - (old @canyon).issued
      == if action is :go(_, _) { before[seat].oats_for_step() - before[seat].oats } else { 0 }
  }

  // A place's first mail is remembered, so that nobody is first there on a later day.
  claim every place: Place {
    if succeeds and action is :deliver and place == before[seat].place {
      @first_mail_day.get(place) == ((old @first_mail_day).get(place) else old @day)
    } else {
      @first_mail_day.get(place) == (old @first_mail_day).get(place)
    }
  }

  // Nobody is told that a step would strand them if it would leave a route home.
  claim if fails Refusal.would_be_stranded(_) {
    action is :go(to, false) and would_strand(old @canyon, seat, to)
  }

  // A whole move passes the turn on, and a free action doesn't.
  claim if succeeds {
    if action is :pack(_) | :buy(_, _) | :abandon(_) {
      @turn == seat and @day == old @day
    } else {
      @has_passed_turn(seat, old @day)
    }
  }

  // Every warning and all-clear is true, so nobody is announced as stranded who has a route home.
  claim if succeeds {
    every event in result {
      if event is :outlook_changed(who, told) { danger_told(told) == danger_of(@canyon, who) }
    }
  }

  // Each player who becomes stranded, at risk or safe is announced, whoever's move it was.
  claim if succeeds {
    every who in @playing {
      danger_of(@canyon, who) == danger_of(old @canyon, who) or is_announced(who, result)
    }
  }

  if @turn != seat { fail Refusal.not_your_turn }
  outlooks = @playing.map(player => @canyon.outlook(player))
  var events = @carry_out(seat, action)
  for at, player in @playing {
    outlook = @canyon.outlook(player)
    if outlook != outlooks[at] { events.push(:outlook_changed(player, outlook)) }
  }

  if action.ends_turn() { (@day, @turn) = next_turn(@playing, @day, seat) }
  events
}

fn Game.carry_out(edit self, seat: Seat, action: Action) -> List<Event> {
  match action {
    :pack(sacks) => {
      @canyon.pack(seat, sacks)
      [:packed(seat, sacks)]
    }
    :buy(amount, name) => {
      owner = if name is some(named) {
        @seat_named(named)
      } else {
        cheapest_seller(@canyon, seat) else fail Refusal.no_store_here
      }

      [:bought(seat, owner, amount, @canyon.buy(seat, owner, amount))]
    }
    :abandon(address) => {
      @canyon.unload_sack(seat, address)
      [:abandoned(seat, address)]
    }
    :go(to, even_if_stranded) => @travel(seat, to, even_if_stranded)
    :deliver => [@deliver(seat)]
    :store(amount, price) => {
      @canyon.leave_store(seat, amount, price)
      [:stored(seat, amount, price)]
    }
    :rescue => {
      @canyon.rescue(seat)
      [:rescued(seat)]
    }
    :wait => [:waited(seat)]
  }
}

fn Game.travel(edit self, seat: Seat, to: Place, even_if_stranded: Bool) -> List<Event> {
  var after = @canyon
  after.travel(seat, to)
  if not even_if_stranded and after.way_home(seat) is none { fail Refusal.would_be_stranded(to) }

  carrier = @canyon.carriers[seat]
  var events: List<Event> = [:traveled(seat, carrier.place, to)]
  cashed = after.carriers[seat].coins - carrier.coins
  if cashed > 0 { events.push(:cashed(seat, cashed)) }
  @canyon = after
  events
}

// Everyone who delivers on a place's first day is first, so that the order of play doesn't decide.
pub fn Game.would_be_first(self, place: Place) -> Bool {
  (@first_mail_day.get(place) else @day) == @day
}

// What a delivery there would earn now.
pub fn Game.pay_at(self, place: Place) -> Int {
  claim result == @pay_due_at(place)

  @canyon.rewards.pay(place, @would_be_first(place))
}

fn Game.deliver(edit self, seat: Seat) -> Event {
  place = @canyon.carriers[seat].place
  is_first = @would_be_first(place)
  pay = @canyon.deliver(seat, is_first)
  if is_first { @first_mail_day[place] = @day }
  :delivered(seat, pay, is_first)
}

fn Game.seat_named(self, name: Str) -> Seat {
  @canyon.carriers.find_where(carrier => carrier.name == name) else fail Refusal.no_such_carrier
}

// Who sells to a buyer who names nobody. The buyer's own oats are the cheapest, and a tie goes to
// the earlier seat. Returns none if there's no store where the buyer stands.
pub fn cheapest_seller(canyon: Canyon, buyer: Seat) -> Seat? {
  require buyer < canyon.carriers.size
  claim if result is some(seller) {
    is_best_offer(canyon.carriers, buyer, seller)
  } else {
    every owner in canyon.carriers { owner.stores[Int(canyon.carriers[buyer].place)].oats == 0 }
  }

  place = canyon.carriers[buyer].place
  if canyon.carriers[buyer].store_at(place).oats > 0 { return buyer }

  cheapest = try canyon.carriers.find_min_by(owner => {
    store = owner.store_at(place)
    (store.oats == 0, store.price)
  })

  if canyon.carriers[cheapest].store_at(place).oats > 0 { cheapest } else { none }
}

// The carrier takes no more turns, but can still win. Their mule and stores stay where they are.
pub fn Game.retire(edit self, seat: Seat) {
  claim every player: Seat {
    @playing.has(player) == (player != seat and (old @playing).has(player))
  }

  claim @playing == (old @playing).filter(player => player != seat)
  claim if old @turn == seat {
    @has_passed_turn(seat, old @day)
  } else {
    @turn == old @turn and @day == old @day
  }

  @playing.retain(player => player != seat)
  if @turn == seat { (@day, @turn) = next_turn(@playing, @day, seat) }
}

// Returns the day and the seat of the turn that follows this one.
fn next_turn(playing: [Seat], day: Int, seat: Seat) -> (Int, Seat?) {
  later = playing.first_where(player => player > seat)
  if later is none and day < season_days { (day + 1, playing.first()) } else { (day, later) }
}

// Those with the most coins. Receipts count only once they've reached the rim.
pub fn Game.leaders(self) -> List<Seat> {
  // The winners have the most coins of everyone who began the season.
  claim every seat: Seat {
    result.has(seat)
      == (seat < @canyon.carriers.size
        and not any rival in @canyon.carriers { rival.coins > @canyon.carriers[seat].coins })
  }

  carriers = @canyon.carriers
  @seats().filter(seat => carriers.all(rival => rival.coins <= carriers[seat].coins))
}

// Everyone who began the season, in the order of play.
pub fn Game.seats(self) -> List<Seat> { List.filled_by(@canyon.carriers.size, seat => seat) }
