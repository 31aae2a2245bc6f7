// The rules that party's claims refer to. They never run.
part of party

// A newcomer has missed none, and nor has a bot.
spec fn Party.missed_turns_of(self, client: ClientId?) -> Int {
  if client is none { return 0 }
  @players.first_where(player => player.client() == client)?.missed_turns else 0
}

// A season is under way, but no person has the turn.
spec fn Party.is_stalled(self) -> Bool {
  @season is some(season)
    and not any player in @players { player.is_person() and season.turn == player.seat }
}

spec fn Party.has_turn(self, client: ClientId?) -> Bool {
  @season is some(season)
    and any player in @players { player.client() == client and season.turn == player.seat }
}

spec fn Party.is_bot_at(self, seat: Seat?) -> Bool {
  any player in @players { not player.is_person() and seat == player.seat }
}

// No person's seat is from `first` up to, but not including, `end`.
spec fn Party.has_no_person_in(self, first: Int, end: Int) -> Bool {
  every player in @players {
    not player.is_person() or player.seat < first or player.seat >= end
  }
}

spec fn Party.has_no_person_from(self, first: Int) -> Bool {
  every player in @players { not player.is_person() or player.seat < first }
}

// Play has gone on from the seat `first` on that day, and has passed over no person's turn.
spec fn Party.has_passed_no_person(self, day: Int, first: Int, season: Game) -> Bool {
  next = season.turn else return day == game.season_days and @has_no_person_from(first)
  (season.day == day and next >= first and @has_no_person_in(first, next))
    or (season.day == day + 1 and @has_no_person_from(first) and @has_no_person_in(0, next))
}

// The next person has the turn and a fresh clock, or else no person has a turn left.
spec fn Party.has_moved_on(self, before: Party, now: MonotonicTime) -> Bool {
  was = before.season else return false
  seat = was.turn else return false
  if @season is some(season) {
    not @is_stalled() and @has_passed_no_person(was.day, seat + 1, season) and @turn_began == now
  } else {
    @players.is_empty() or (was.day == game.season_days and @has_no_person_from(seat + 1))
  }
}

// Nothing has happened unless it was a bot's turn, and then only bots' mules have changed.
spec fn Party.have_only_bots_moved(self, before: Game, after: Game) -> Bool {
  (@is_bot_at(before.turn) or identical(after, before)) and @keeps_other_mules(before, after)
}

spec fn Party.keeps_other_mules(self, before: Game, after: Game) -> Bool {
  was = before.canyon.carriers
  after.canyon.carriers.size == was.size and every seat in 0..was.size {
    @is_bot_at(seat) or game.is_same_mule(after.canyon.carriers[seat], was[seat])
  }
}

// It's the same player, though a bot may have changed its plans.
spec fn Player.is_same_as(self, was: Player) -> Bool {
  self == Player { ..was, controller: @controller } and @client() == was.client()
}

// The same player has the turn, and their clock is still running.
spec fn Party.has_same_turn(self, before: Party) -> Bool {
  @turn_began == before.turn_began
    and @season?.turn == before.season?.turn
    and @season?.day == before.season?.day
}

// The bots' turns have passed over no person's, and have changed nothing of theirs but stores and
// coins.
spec fn Party.has_played_bots(self, before: Party) -> Bool {
  was = before.season else return false
  season = @season else return false
  @turn_began == before.turn_began
    and @players.size == before.players.size
    and every at in 0..@players.size { @players[at].is_same_as(before.players[at]) }
    and season.playing == was.playing
    and @have_only_bots_moved(was, season)
    and if was.turn is some(first) { @has_passed_no_person(was.day, first, season) }
}

spec fn is_named(season: Game, seat: Seat, name: Str) -> Bool {
  season.canyon.carriers.get(seat) is some(carrier) and carrier.name == name
}

// The bot that plays that seat is at the table, with just this temper, trip and count of turns.
spec fn Party.remembers(self, season: Game, seat: Seat, brain: Bot) -> Bool {
  any player in @players {
    is_named(season, seat, player.name) and player.controller is :bot(kept) and kept == brain
  }
}

// Each bot that has taken a turn is as that turn left it, and every other is as it was.
spec fn Party.keeps_memories(self, earlier: Party) -> Bool {
  (every Bot.take_turn(left, season, seat) returned _ { @remembers(season, seat, left) })
    and every player in @players {
      every was in earlier.players {
        was.name != player.name
          or was.controller == player.controller
          or any Bot.take_turn(_, season, seat) returned _ { is_named(season, seat, player.name) }
      }
    }
}

// That seat's turn has come and gone, in less than one round of the table.
spec fn has_gone_by(seat: Seat, earlier: Game?, season: Game) -> Bool {
  was = earlier else return false
  first = was.turn else return false
  next = season.turn else return true
  if season.day == was.day { first <= seat < next } else { seat >= first or seat < next }
}

proof fn seats_without(players: [Player], client: ClientId, gone: Seat) {
  require every player in players { (player.client() == client) == (player.seat == gone) }
  claim players.filter(player => player.client() != client).map(player => player.seat)
    == players.map(player => player.seat).filter(seat => seat != gone)
}
