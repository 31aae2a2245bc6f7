// A carrier that the server plays.
import ./canyon { Seat }
import ./game { Action, Game }
import ./homeward
import ./news

const turns_before_tow = 3
const last_day_for_tow = 25

pub table Temper | label: Str {
  fair           | "bot"
  ruthless       | "ruthless bot"
}

pub type Bot {
  pub readonly temper: Temper,
  turns_stranded: Size = 0,  // those in a row that it has waited out
}

pub fn Bot.new(temper: Temper) -> Bot { Bot { temper } }

// Plays the whole of the turn that has just begun, and returns the news of it.
pub fn Bot.take_turn(edit self, edit season: Game, seat: Seat) -> Text {
  if season.canyon.way_home(seat) is none {
    return play(edit season, seat, @await_feed(season.day))
  }

  @turns_stranded = 0
  head_home(edit season, seat)
}

fn Bot.await_feed(edit self, day: Int) -> Action {
  if @turns_stranded >= turns_before_tow and day <= last_day_for_tow {
    @turns_stranded = 0
    return :rescue
  }

  @turns_stranded += 1
  :wait
}

fn head_home(edit season: Game, seat: Seat) -> Text {
  var report = ""
  loop {
    action = homeward.next_action(season, seat)
    report.add(play(edit season, seat, action))
    if action.ends_turn() { return report }
  }
}

fn play(edit season: Game, seat: Seat, action: Action) -> Text {
  events = season.play(seat, action) catch _ { panic("a bot makes only moves that are allowed") }
  news.report(events, season)
}
