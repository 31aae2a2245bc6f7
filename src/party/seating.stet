// Who sits at a table: people who join and leave, and bots that are seated and dismissed.
part of party

const max_players = 6

// Bots don't keep a table open.
pub fn Party.is_empty(self) -> Bool { not @players.any(player => player.is_person()) }

fn Party.roster(self) -> Text {
  bots = @bots()
  titles = @players.map(player => view.title(player.name, bots))
  "Seated: {titles.join(", ")}. Type \"start\" to begin a season.\n"
}

pub fn Party.join(edit self, client: ClientId, name: Str) -> List<Message> {
  require not @players.any(player => player.client() == client)
  claim @has_same_turn(old self)

  if @season is not none or @players.size >= max_players {
    why = if @season is none { "full" } else { "in the middle of a season" }
    fail Refused { text: "That table is {why}. Open another with: join NAME TABLE\n" }
  }

  @sit_down(Player { controller: :person(client), name })
}

pub fn Party.seat_bot(edit self, name: Str, temper: Temper) -> List<Message> {
  claim succeeds
    == (old @season is none
      and old @players.size < max_players
      and not any player in old @players { player.name == name })
  claim if succeeds {
    @players == old @players + [Player { controller: :bot(Bot(temper)), name }]
  } else {
    identical(self, old self)
  }

  if @season is not none {
    fail Refused { text: "Bots can only sit down between seasons.\n" }
  }

  if @players.size >= max_players { fail Refused { text: "This table is full.\n" } }
  @sit_down(Player { controller: :bot(Bot(temper)), name })
}

fn Party.sit_down(edit self, newcomer: Player) -> List<Message> {
  proved require @season is none and @players.size < max_players and newcomer.missed_turns == 0
  proved require not newcomer.is_person()
    or not any player in @players { player.client() == newcomer.client() }

  if @players.any(player => player.name == newcomer.name) {
    fail Refused { text: "Someone at that table has that name.\n" }
  }

  @players.push(newcomer)
  @tell_all("{newcomer.name} sits down. {@roster()}")
}

pub fn Party.dismiss(edit self, name: Str) -> List<Message> {
  // Only a bot can be dismissed, and only between seasons.
  claim succeeds
    == (old @season is none
      and any player in old @players { player.name == name and not player.is_person() })
  claim if succeeds {
    every player: Player {
      @players.has(player) == ((old @players).has(player) and player.name != name)
    }
  } else {
    identical(self, old self)
  }

  if @season is not none {
    fail Refused { text: "Bots can only be dismissed between seasons.\n" }
  }

  at = @players.find_where(player => player.name == name and not player.is_person())
    else fail Refused { text: "No bot at this table has that name.\n" }
  @players.remove(at)
  @tell_all("{name} leaves the table.\n")
}

pub fn Party.leave(edit self, client: ClientId, now: MonotonicTime) -> List<Message> {
  claim every player in @players { player.client() != client }

  // Everyone else stays, unless they're all bots. Then the season goes too.
  spec is_last = every player in old @players {
    not player.is_person() or player.client() == client
  }

  claim if is_last {
    @players.is_empty() and @season is none
  } else {
    every was in old @players {
      was.client() == client or any player in @players { player.is_same_as(was) }
    }
  }

  // Every mule, store and coin stays where it is, unless the turn passes at a table with bots.
  claim if @season is some(kept) {
    old @season is some(was)
      and @keeps_peoples_mules(was, kept)
      and (kept.canyon == was.canyon
        or ((old self).has_turn(client) and any player in @players { not player.is_person() }))
  }

  // A player who leaves on their turn passes it on, and anyone else leaves it where it is.
  // The last person always has the turn, since a table is never stalled.
  claim if (old self).has_turn(client) {
    @has_moved_on(old self, now)
  } else if not (is_last and (old self).is_stalled()) {
    @has_same_turn(old self)
  }

  leaver = @player(client)
  var messages = @tell_all("{leaver.name} leaves the table.\n")
  if not @players.any(player => player.is_person() and player.client() != client) {
    // The bots don't play on by themselves.
    @season = none
    @players.clear()
    return messages
  }

  prove if @season is some(was) {
    @players.filter(player => player.client() != client).map(player => player.seat)
      == was.playing.filter(seat => seat != leaver.seat)
  } by {
    prove every player in @players { (player.client() == client) == (player.seat == leaver.seat) }
    seats_without(@players, client, leaver.seat)
  }

  @players.retain(player => player.client() != client)
  edit season = @season else return messages
  had_turn = season.turn == leaver.seat
  season.retire(leaver.seat)
  if had_turn {
    spec day = (old @season)?.day else 0
    prove every player in @players { season.playing.has(player.seat) }
    prove @has_passed_no_person(day, leaver.seat + 1, season)
    messages.append(@play_to_next_person_or_end(now))
  }

  messages
}

proof fn seats_without(players: [Player], client: ClientId, gone: Seat) {
  require every player in players { (player.client() == client) == (player.seat == gone) }
  claim players.filter(player => player.client() != client).map(player => player.seat)
    == players.map(player => player.seat).filter(seat => seat != gone)
}
