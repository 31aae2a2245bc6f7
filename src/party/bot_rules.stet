// The rules for what bots' turns may change at a table, and what it remembers of them. Only claims
// refer to these, and they never run.
part of party

spec fn Party.is_bot_at(self, seat: Seat?) -> Bool {
  any player in @players { not player.is_person() and seat == player.seat }
}

// Nothing of any person's has changed but their stores and coins, even if they've left.
spec fn Party.keeps_peoples_mules(self, before: Game, after: Game) -> Bool {
  was = before.canyon.carriers
  after.canyon.carriers.size == was.size and every seat in 0..was.size {
    @is_bot_at(seat) or game.is_same_mule(after.canyon.carriers[seat], was[seat])
  }
}

// Nothing has happened unless it was a bot's turn, and then only bots' mules have changed.
spec fn Party.season_changed_only_by_bots(self, before: Game, after: Game) -> Bool {
  (@is_bot_at(before.turn) or identical(after, before)) and @keeps_peoples_mules(before, after)
}

// Only bots have changed the season, and the rest of the table is as it was: the same players, the
// same clock, and no person's turn passed over.
spec fn Party.table_changed_only_by_bots(self, before: Party) -> Bool {
  was = before.season else return false
  season = @season else return false
  @turn_began == before.turn_began
    and @players.size == before.players.size
    and every at in 0..@players.size { @players[at].is_same_as(before.players[at]) }
    and season.playing == was.playing
    and @season_changed_only_by_bots(was, season)
    and if was.turn is some(first) { @has_passed_no_person(was.day, first, season) }
}

// It's the same player, though a bot may have changed its plans.
spec fn Player.is_same_as(self, was: Player) -> Bool {
  self == Player { ..was, controller: @controller } and @client() == was.client()
}

spec fn is_named(season: Game, seat: Seat, name: Str) -> Bool {
  season.canyon.carriers.get(seat) is some(carrier) and carrier.name == name
}

// The bot that plays that seat is at the table, with just this temper, trip and count of turns.
spec fn Party.remembers(self, season: Game, seat: Seat, brain: Bot) -> Bool {
  any player in @players {
    is_named(season, seat, player.name) and player.controller is :bot(kept) and kept == brain
  }
}

// Each bot that has taken a turn is as that turn left it, and every other is as it was.
spec fn Party.keeps_memories(self, earlier: Party) -> Bool {
  (every Bot.take_turn(left, season, seat) returned _ { @remembers(season, seat, left) })
    and every player in @players {
      every was in earlier.players {
        was.name != player.name
          or was.controller == player.controller
          or any Bot.take_turn(_, season, seat) returned _ { is_named(season, seat, player.name) }
      }
    }
}

// That seat's turn has come and gone, in less than one round of the table.
spec fn has_gone_by(seat: Seat, earlier: Game?, later: Game?) -> Bool {
  was = earlier else return false
  season = later else return false
  first = was.turn else return false
  next = season.turn else return true
  if season.day == was.day { first <= seat < next } else { seat >= first or seat < next }
}
