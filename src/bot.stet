// A carrier that the server plays.
import ./game { Game }
import ./news

pub table Temper | label: Str {
  fair           | "bot"
  ruthless       | "ruthless bot"
}

pub type Bot { pub readonly temper: Temper }

pub fn Bot.new(temper: Temper) -> Bot { Bot { temper } }

// Plays the whole of the turn that has just begun, and returns the news of it.
pub fn Bot.take_turn(edit self, edit season: Game) -> Text {
  seat = season.turn else panic("a bot moves on its own turn")
  events = season.play(seat, :wait) catch _ { panic("the player to move can always wait") }
  news.report(events, season)
}
