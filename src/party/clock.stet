// When a turn is overdue, and how it's skipped.
part of party

const turn_limit = 2m

// The only person at a table keeps nobody waiting.
fn Party.is_timed(self) -> Bool {
  @season is not none and @players.count(player => player.is_person()) > 1
}

fn Party.is_out_of_time(self, now: MonotonicTime) -> Bool {
  @is_timed() and now - @turn_began >= turn_limit
}

pub fn Party.is_overdue(self, now: MonotonicTime) -> Bool { @is_out_of_time(now) or @is_held_up() }

pub fn Party.skip_turn_if_overdue(edit self, now: MonotonicTime) -> List<Message> {
  // A turn is skipped exactly when it has kept a rival waiting for two minutes, or else its player
  // is away and another person at the table isn't. Bots don't count.
  spec has_run_out = old @season is not none
    and (old @players).count(player => player.is_person()) > 1
    and now - old @turn_began >= 2m
  spec may_skip_early = any mover in old @players {
    (old self).has_turn(mover.client()) and mover.missed_turns >= 2 and any other in old @players {
      other.is_person() and other.client() != mover.client() and other.missed_turns < 2
    }
  }

  claim if has_run_out or may_skip_early {
    @has_moved_on(old self, now)
  } else {
    identical(self, old self)
  }

  // Everyone keeps their seat, and a turn is missed only by running out of time.
  claim @players.size == (old @players).size
  claim every player in @players {
    player.missed_turns
      == (old self).missed_turns_of(player.client())
        + if has_run_out and (old self).has_turn(player.client()) { 1 } else { 0 }
  }

  // The late player only waits.
  claim before Party.act(_, _, action, _) { action is :wait }

  if not @is_overdue(now) { return [] }
  late = @player_to_move() else panic("a season is cleared as soon as it's over")
  client = late.client() else panic("a bot moves as soon as its turn begins")
  notice = if @is_out_of_time(now) { @miss_turn(client) } else { [] }

  // Stating the count before the turn is played spares the prover a long search.
  prove every player in @players {
    @missed_turns_of(player.client())
      == (old self).missed_turns_of(player.client())
        + if has_run_out and (old self).has_turn(player.client()) { 1 } else { 0 }
  }

  notice + (@act(client, :wait, now) catch _ { panic("the player to move can always wait") })
}
