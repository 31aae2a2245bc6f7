// The rules for who has the turn, and how it passes. Only claims refer to these, and they never
// run.
part of party

// A season is under way, but no person has the turn.
spec fn Party.is_stalled(self) -> Bool {
  @season is some(season)
    and not any player in @players { player.is_person() and season.turn == player.seat }
}

spec fn Party.has_turn(self, client: ClientId?) -> Bool {
  @season is some(season)
    and any player in @players { player.client() == client and season.turn == player.seat }
}

// The same player has the turn, and their clock is still running.
spec fn Party.has_same_turn(self, before: Party) -> Bool {
  @turn_began == before.turn_began
    and @season?.turn == before.season?.turn
    and @season?.day == before.season?.day
}

// The next person has the turn and a fresh clock, or else no person has a turn left.
spec fn Party.has_moved_on(self, before: Party, now: MonotonicTime) -> Bool {
  was = before.season else return false
  seat = was.turn else return false
  if @season is some(season) {
    not @is_stalled() and @has_passed_no_person(was.day, seat + 1, season) and @turn_began == now
  } else {
    @players.is_empty() or (was.day == game.season_days and @has_no_person_from(seat + 1))
  }
}

// Play has gone on from the seat `first` on that day, and has passed over no person's turn.
spec fn Party.has_passed_no_person(self, day: Int, first: Int, season: Game) -> Bool {
  next = season.turn else return day == game.season_days and @has_no_person_from(first)
  (season.day == day and next >= first and @has_no_person_in(first, next))
    or (season.day == day + 1 and @has_no_person_from(first) and @has_no_person_in(0, next))
}

// No person's seat is from `first` up to, but not including, `end`.
spec fn Party.has_no_person_in(self, first: Int, end: Int) -> Bool {
  every player in @players {
    not player.is_person() or player.seat < first or player.seat >= end
  }
}

spec fn Party.has_no_person_from(self, first: Int) -> Bool {
  every player in @players { not player.is_person() or player.seat < first }
}
