// A carrier that the server plays.
import ./canyon { Amount, Seat }
import ./game { Action, Game }
import ./homeward
import ./news
import ./trip

const turns_before_tow = 3
const last_day_for_tow = 25

pub table Temper | label: Str {
  fair           | "bot"
  ruthless       | "ruthless bot"
}

pub type Bot {
  pub readonly temper: Temper,
  errands: List<Action> = [],  // the rest of the trip that it's on
  turns_stranded: Size = 0,    // those in a row that it has waited out
}

// A purchase that's made to strand a rival.
data Ambush { owner: Seat, amount: Amount, cost: Int }

pub fn Bot.new(temper: Temper) -> Bot { Bot { temper } }

// Whether its trips can count on rivals' oats.
fn Bot.may_pay(self) -> Bool { @temper == :ruthless }

// Plays the whole of the turn that has just begun, and returns the news of it.
pub fn Bot.take_turn(edit self, edit season: Game, seat: Seat) -> Text {
  var report = ""
  if @temper == :ruthless and cheapest_ambush(season, seat) is some(ambush) {
    report = play(edit season, seat, :buy(ambush.amount, season.canyon.carriers[ambush.owner].name))
  }

  report + @move(edit season, seat)
}

// Returns the cheapest purchase that strands a rival, and costs less than their receipts. Between
// equal costs, it's the one of fewest oats, and then from the earlier seat.
fn cheapest_ambush(season: Game, seat: Seat) -> Ambush? {
  carriers = season.canyon.carriers
  mule = carriers[seat]
  targets = season.playing.filter(rival => {
    rival != seat and carriers[rival].receipts > 0 and season.canyon.way_home(rival) is not none
  })

  var best: Ambush? = none
  for amount in 1..=mule.room() {
    for owner, seller in carriers {
      store = seller.store_at(mule.place)
      cost = if owner == seat { 0 } else { amount * store.price }
      if store.oats < amount or (best is some(known) and known.cost <= cost) { continue }

      var after = copy season.canyon
      _ = after.buy(seat, owner, Amount(amount)) catch _ { panic("they're there, and they fit") }
      if targets.any(rival => cost < carriers[rival].receipts and after.way_home(rival) is none) {
        best = Ambush { owner, amount: Amount(amount), cost }
      }
    }
  }

  best
}

fn Bot.move(edit self, edit season: Game, seat: Seat) -> Text {
  if season.canyon.way_home(seat) is none {
    @errands.clear()
    return play(edit season, seat, @await_feed(season.day))
  }

  @turns_stranded = 0
  if season.canyon.carriers[seat].place == :rim { @errands = trip.choose(season, seat, @may_pay()) }
  if @follow_trip(edit season, seat) is some(report) { return report }

  @errands.clear()
  head_home(edit season, seat)
}

// Plays the trip's next turn, unless that would be refused or leave the bot unable to get home in
// time. A rival's purchase can have spoiled the trip since it was chosen.
fn Bot.follow_trip(edit self, edit season: Game, seat: Seat) -> Text? {
  var trial = season, report = ""
  loop {
    if @errands.is_empty() { return none }
    action = if trip.purchase(trial.canyon, seat, @errands, @may_pay()) is some((amount, owner)) {
      :buy(amount, trial.canyon.carriers[owner].name)
    } else {
      @errands.remove(0)
    }

    events = trial.play(seat, action) catch _ { return none }
    report.add(news.report(events, trial))
    if action.ends_turn() { break }
  }

  turns = season.turns_left() - 1
  is_in_time = if @may_pay() {
    trial.canyon.can_get_home(seat, turns)
  } else {
    trial.canyon.without_rivals(seat).can_get_home(0, turns)
  }

  if not is_in_time { return none }
  season = trial
  report
}

fn Bot.await_feed(edit self, day: Int) -> Action {
  if @turns_stranded >= turns_before_tow and day <= last_day_for_tow {
    @turns_stranded = 0
    return :rescue
  }

  @turns_stranded += 1
  :wait
}

fn head_home(edit season: Game, seat: Seat) -> Text {
  var report = ""
  loop {
    action = homeward.next_action(season, seat)
    report.add(play(edit season, seat, action))
    if action.ends_turn() { return report }
  }
}

fn play(edit season: Game, seat: Seat, action: Action) -> Text {
  events = season.play(seat, action) catch _ { panic("a bot makes only moves that are allowed") }
  news.report(events, season)
}
