// Who is away. Turns that run out count against a player, until they next send a line.
part of party

const missed_turns_when_away = 2

fn Player.is_away(self) -> Bool { @missed_turns >= missed_turns_when_away }

// It's the turn of a player who is away, and a person who isn't is waiting.
fn Party.is_held_up(self) -> Bool {
  @players.any(player => player.is_away() and @season?.turn == player.seat)
    and @players.any(player => player.is_person() and not player.is_away())
}

fn Party.miss_turn(edit self, client: ClientId) -> List<Message> {
  edit late = @player(client)
  late.missed_turns += 1
  var notice = "{late.name} is out of time.\n"
  if late.missed_turns == missed_turns_when_away {
    notice.add("{late.name} is away, and is skipped until they type something.\n")
  }

  @tell_all(notice)
}

pub fn Party.has_missed_turns(self, client: ClientId) -> Bool { @player(client).missed_turns > 0 }

// The client has sent a line, whatever becomes of it.
pub fn Party.hear_from(edit self, client: ClientId) -> List<Message> {
  // Their count starts afresh, and nothing else changes, not even the turn's clock.
  claim identical(self, Party { ..old self, players: @players })
  claim @players.size == (old @players).size and every at, was in old @players {
    @players[at] == if was.client() == client { Player { ..was, missed_turns: 0 } } else { was }
  }

  edit player = @player(client)
  was_away = player.is_away()
  player.missed_turns = 0
  if was_away { @tell_all("{player.name} is back.\n") } else { [] }
}

// A newcomer has missed none, and nor has a bot.
spec fn Party.missed_turns_of(self, client: ClientId?) -> Int {
  if client is none { return 0 }
  @players.first_where(player => player.client() == client)?.missed_turns else 0
}
