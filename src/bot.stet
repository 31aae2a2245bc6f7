// A carrier that the server plays.
part bot_rules

import ./canyon { Amount, Seat, max_load, sack_weight }
import ./game { Action, Game }
import ./homeward
import ./news
import ./route
import ./trip

const turns_before_tow = 3
const last_day_for_tow = 25

pub table Temper | label: Str {
  fair           | "bot"
  ruthless       | "ruthless bot"
}

pub type Bot {
  pub readonly temper: Temper,
  errands: List<Action> = [],  // the rest of the trip that it's on
  turns_stranded: Size = 0,    // those in a row that it has waited out
}
  claim every errand in @errands { errand is not :buy(_, _) }

// A purchase that's made to strand a rival.
data Ambush { owner: Seat, amount: Amount, cost: Int }

pub fn Bot.new(temper: Temper) -> Bot { Bot { temper } }

// Whether its trips can count on rivals' oats.
fn Bot.may_pay(self) -> Bool { @temper == :ruthless }

// Plays the whole of the turn that has just begun, and returns the news of it.
pub fn Bot.take_turn(edit self, edit season: Game, seat: Seat) -> Text {
  proved require season.turn == seat and season.has_unique_names()
  claim @temper == old @temper
  claim has_taken_turn(seat, old season, season)

  // A bot never strands itself, or leaves itself too few days to get home.
  claim keeps_way_home(seat, old season, season)

  // A fair one never leaves itself needing a rival's oats, and buys them only when it does need
  // them.
  claim if @temper == :fair { keeps_own_way_home(seat, old season, season) }
  claim before Game.play(given, _, action) {
    (old self).temper != :fair or is_fair(given, seat, action)
  }

  // A stranded one waits for three turns in a row, and is towed on the next, up to day 25.
  spec is_stranded = (old season).canyon.is_stranded(seat)
  spec is_towed = is_stranded and old @turns_stranded >= 3 and (old season).day <= 25
  claim @turns_stranded == if is_stranded and not is_towed { old @turns_stranded + 1 } else { 0 }
  claim if is_stranded {
    season.canyon.carriers[seat].place
      == if is_towed { :rim } else { (old season).canyon.carriers[seat].place }
  }

  var report = ""
  if @temper == :ruthless and cheapest_ambush(season, seat) is some(ambush) {
    report = play(edit season, seat, :buy(ambush.amount, season.canyon.carriers[ambush.owner].name))
  }

  report + @move(edit season, seat)
}

// Returns the cheapest purchase that strands a rival, and costs less than their receipts. Between
// equal costs, it's the one of fewest oats, and then from the earlier seat.
fn cheapest_ambush(season: Game, seat: Seat) -> Ambush? {
  require seat < season.canyon.carriers.size
  claim if result is some(chosen) {
    is_ambush(season, seat, chosen.owner, chosen.amount)
      and chosen.cost == cost_to(season, seat, chosen.owner, chosen.amount)
  }

  claim every owner: Seat, amount: Amount { is_no_dearer(result, season, seat, owner, amount) }

  carriers = season.canyon.carriers
  mule = carriers[seat]
  targets = season.playing.filter(rival => {
    rival != seat and carriers[rival].receipts > 0 and season.canyon.way_home(rival) is not none
  })

  var best: Ambush? = none
  for amount in 1..mule.room() + 1 {
    invariant every other: Seat, fewer: Amount {
      fewer >= amount or is_no_dearer(best, season, seat, other, fewer)
    }

    for owner, seller in carriers {
      invariant if best is some(known) {
        is_ambush(season, seat, known.owner, known.amount)
          and known.cost == cost_to(season, seat, known.owner, known.amount)
      }

      invariant every other: Seat, fewer: Amount {
        fewer > amount
          or (fewer == amount and other >= owner)
          or is_no_dearer(best, season, seat, other, fewer)
      }

      store = seller.store_at(mule.place)
      cost = if owner == seat { 0 } else { amount * store.price }
      if store.oats < amount or (best is some(known) and known.cost <= cost) { continue }

      var after = copy season.canyon
      _ = after.buy(seat, owner, Amount(amount)) catch _ { panic("they're there, and they fit") }
      if targets.any(rival => cost < carriers[rival].receipts and after.way_home(rival) is none) {
        best = Ambush { owner, amount: Amount(amount), cost }
      }
    }
  }

  best
}

fn Bot.move(edit self, edit season: Game, seat: Seat) -> Text {
  proved require season.turn == seat
  claim if @temper == :fair { keeps_own_way_home(seat, old season, season) }

  proof homeward.own_oats_are_feed(season.canyon, seat)
  if season.canyon.way_home(seat) is none {
    @errands.clear()
    return play(edit season, seat, @await_feed(season.day))
  }

  @turns_stranded = 0
  if season.canyon.carriers[seat].place == :rim { @errands = trip.choose(season, seat, @may_pay()) }
  if @follow_trip(edit season, seat) is some(report) { return report }

  @errands.clear()
  head_home(edit season, seat)
}

// Plays the trip's next turn, unless that would be refused or leave the bot unable to get home in
// time. A rival's purchase can have spoiled the trip since it was chosen.
fn Bot.follow_trip(edit self, edit season: Game, seat: Seat) -> Text? {
  proved require season.turn == seat
  claim @temper == old @temper and @turns_stranded == old @turns_stranded
  claim if result is none {
    identical(season, old season)
  } else {
    has_taken_turn(seat, old season, season)
      and season.canyon.is_in_time(seat, turns_of(old season) - 1)
      and (@temper != :fair or season.canyon.is_in_time_alone(seat, turns_of(old season) - 1))
  }

  claim before Game.play(given, _, action) {
    (old self).temper != :fair or is_fair(given, seat, action)
  }

  var trial = season, report = ""
  loop {
    invariant is_mid_turn(seat, season, trial) and @temper == old @temper

    if @errands.is_empty() { return none }
    action = if trip.oats_to_buy(trial.canyon, seat, @errands, @may_pay()) is some(amount) {
      :buy(amount, none)
    } else {
      @errands.remove(0)
    }

    events = trial.play(seat, action) catch _ { return none }
    report.add(news.report(events, trial))
    if action.ends_turn() { break }
  }

  turns = season.turns_left() - 1
  is_in_time = if @may_pay() {
    trial.canyon.can_get_home(seat, turns)
  } else {
    trial.canyon.without_rivals(seat).can_get_home(0, turns)
  }

  proof homeward.own_oats_are_feed(trial.canyon, seat)
  if not is_in_time { return none }
  season = trial
  report
}

fn Bot.await_feed(edit self, day: Int) -> Action {
  if @turns_stranded >= turns_before_tow and day <= last_day_for_tow {
    @turns_stranded = 0
    return :rescue
  }

  @turns_stranded += 1
  :wait
}

fn head_home(edit season: Game, seat: Seat) -> Text {
  proved require season.turn == seat
  claim has_taken_turn(seat, old season, season)
  claim keeps_way_home(seat, old season, season)
  claim keeps_own_way_home(seat, old season, season)
  claim before Game.play(given, _, action) { is_fair(given, seat, action) }

  var report = ""
  loop {
    invariant is_mid_turn(seat, old season, season) and has_same_ways(seat, old season, season)
    invariant if (old season).canyon.is_in_time_alone(seat, turns_of(season)) {
      season.canyon.is_in_time_alone(seat, turns_of(season))
    }

    action = homeward.next_action(season, seat)
    report.add(play(edit season, seat, action))
    if action.ends_turn() { return report }
  }
}

fn play(edit season: Game, seat: Seat, action: Action) -> Text {
  // A bot never makes a move that would be refused.
  proved require season.turn == seat and game.is_allowed(season.canyon, seat, action)
  spec was = (old season).canyon.carriers[seat]
  claim if action.ends_turn() {
    has_taken_turn(seat, old season, season)
  } else {
    is_mid_turn(seat, old season, season)
  }

  claim if action is :buy(_, _) | :abandon(_) | :deliver | :wait {
    has_same_ways(seat, old season, season)
  }

  events = season.play(seat, action) catch _ { panic("a bot makes only moves that are allowed") }
  spec amount = season.canyon.carriers[seat].oats - was.oats
  proof route.picking_up_changes_nothing(was.place, was.oats, (old season).canyon.feed(), amount)
  proof route.picking_up_changes_nothing(was.place, was.oats, was.own_feed(), amount)
  prove if action is not :buy(_, _) and action is not :store(_, _) {
    season.canyon.carriers[seat].own_feed() == was.own_feed()
  }

  prove if action is :buy(_, none) and was.stores[Int(was.place)].oats > 0 {
    season.canyon.carriers[seat].own_feed()
      == was.own_feed().with_item_at(Int(was.place), was.own_feed()[Int(was.place)] - amount)
  }

  news.report(events, season)
}
