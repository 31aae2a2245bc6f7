// The rules that game's claims refer to. They never run, and mustn't call the code that they judge.
part of game

// The turn has gone from `seat` to the next carrier who is still playing, and has skipped nobody.
// After the last of them comes the next day, or else the end of the season.
pub spec fn Game.has_passed_turn(self, seat: Seat, day: Int) -> Bool {
  if any player in @playing { player > seat } {
    @day == day
      and @turn is some(next)
      and next > seat
      and not any player in @playing { seat < player < next }
  } else if day < season_days and not @playing.is_empty() {
    @day == day + 1 and @turn is some(next) and not any player in @playing { player < next }
  } else {
    @turn is none
  }
}
