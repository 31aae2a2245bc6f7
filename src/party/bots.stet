// Playing the turns of a table's bots.
part of party

// Plays the turns of the bots who come before the next person, and returns the news of them.
fn Party.play_bots(edit self) -> Text {
  proved require any player in @players { player.is_person() }
  claim @has_played_bots(old self)
  claim not @is_bot_at(@season?.turn)
  claim before Bot.take_turn(given, played, seat) { (old self).remembers(played, seat, given) }
  claim @keeps_memories(old self)

  edit season = @season else panic("turns are only taken during a season")
  var report = ""
  while season.turn is some(seat) {
    invariant @has_played_bots(old self)
    invariant @keeps_memories(old self)

    // No bot moves twice, since a person's turn comes first.
    invariant every Bot.take_turn(_, played, moved) returned _ {
      has_gone_by(moved, old @season, season) and any player in @players {
        player.seat == moved and is_named(played, moved, player.name)
      }
    }

    at = @players.find_where(player => player.seat == seat) else panic("whoever leaves is retired")
    edit mover = @players[at]
    :bot(brain) = edit mover.controller else break
    report.add("It's {mover.name}'s turn.\n{brain.take_turn(edit season, seat)}")
  }

  report
}
