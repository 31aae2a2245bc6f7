// Helpers that several files of tests share.
import random
import ./canyon { Seat }
import ./command
import ./game { Action, Game }
import ./news
import ./rewards { Rewards }
import ./trail { Place }

// Asks for any reward at each place, from the bottom up, and keeps those that are accepted.
pub fn random_rewards(edit rng: random.Rng) -> Rewards {
  var rewards = Rewards()
  for place in reverse Place.all {
    for _ in 0..rng.below(4) {
      rewards.set(place, rng.between(0, 30)) catch _ {}
    }
  }

  rewards
}

pub fn action_of(line: Str) -> Action {
  :act(action) = command.parse(line) else panic("not an action")
  action
}

// Plays lines that are separated by commas, and returns the news of them all. Each is typed by
// `typist`, or else by whoever's turn it is.
pub fn type_lines(edit season: Game, lines: Str, typist: Seat? = none) -> ignorable Text {
  var report = ""
  for line in lines.split(',') {
    seat = typist else season.turn else panic("the season is over")
    report.add(news.report(season.play(seat, action_of(line)), season))
  }

  report
}

// The text between the first `from` and the next `to`.
pub fn between(text: Str, from: Str, to: u8) -> Text {
  (text.cut_text(from).1 else panic("it isn't in the text")).cut(to).0
}

// The coins of the fair bot with that name, in a text that holds a season's scores.
pub fn bot_score(text: Str, name: Str) -> Int {
  between(text, "\n  {name} (bot): ", ' ').to_int() else panic("the score isn't a number")
}
