// Playing the turns of a table's bots.
part of party

// Plays the turns of the bots who come before the next person, and returns the news of them.
fn Party.play_bots(edit self) -> Text {
  proved require @season is not none and any player in @players { player.is_person() }
  claim @table_changed_only_by_bots(old self)
  claim not @is_bot_at(@season?.turn)
  claim before Bot.take_turn(given, played, seat) { (old self).remembers(played, seat, given) }
  claim @keeps_memories(old self)

  var report = ""
  while edit @player_to_move() is some(mover) {
    invariant @table_changed_only_by_bots(old self)
    invariant @keeps_memories(old self)

    // No bot moves twice, since a person's turn comes first.
    invariant every Bot.take_turn(_, played, moved) returned _ {
      has_gone_by(moved, old @season, @season) and any player in @players {
        player.seat == moved and is_named(played, moved, player.name)
      }
    }

    :bot(brain) = edit mover.controller else break
    edit season = @season else panic("turns are only taken during a season")
    report.add("It's {mover.name}'s turn.\n{brain.take_turn(edit season, mover.seat)}")
  }

  report
}
