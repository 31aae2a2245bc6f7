// A season at a table, from its start through each move to the scores.
part of party

pub fn Party.start(edit self, now: MonotonicTime) -> List<Message> {
  require not @is_empty()
  claim succeeds == (old @season is none)
  claim if succeeds { @turn_began == now } else { identical(self, old self) }

  // A season begins with nobody away.
  claim if succeeds {
    every player in @players { player.missed_turns == 0 }
  }

  if @season is not none { fail Refused { text: "The season has already begun.\n" } }
  for seat in 0..@players.size {
    @players[seat].seat = seat
    @players[seat].missed_turns = 0
  }

  names = @players.map(player => player.name)
  @season = Game(names, @rewards)

  var opening = "The season begins. Order of play: {names.join(", ")}.\n"
  if @is_timed() {
    opening.add("Each turn lasts {turn_limit.seconds()} seconds at most.\n")
  }

  @tell_all(opening + @map()) + @play_to_next_person_or_end(now)
}

pub fn Party.act(edit self, client: ClientId, action: Action, now: MonotonicTime) -> List<Message> {
  // A client moves only on their own turn, and can then make any move that the game allows.
  claim succeeds
    == ((old self).has_turn(client)
      and old @season is some(was)
      and was.turn is some(mover)
      and game.is_allowed(was.canyon, mover, action))

  // That move is made once, at this table, and only bots move after it.
  claim before Party.make_move(given, _, made) { made == action and identical(given, old self) }
  claim if succeeds { Party.make_move.calls.size == 1 }
  claim every Party.make_move(moved, _, _) returned _ {
    if @season is some(kept) {
      moved.season is some(played) and @season_changed_only_by_bots(played, kept)
    }
  }

  // Neither a refusal nor a free action buys any time.
  claim if fails { identical(self, old self) }
  claim if succeeds {
    if action.ends_turn() { @has_moved_on(old self, now) } else { @has_same_turn(old self) }
  }

  var messages = @make_move(client, action)
  if action.ends_turn() { messages.append(@play_to_next_person_or_end(now)) }
  messages
}

fn Party.make_move(edit self, client: ClientId, action: Action) -> List<Message> {
  // The game is given that move, once.
  claim before Game.play(_, _, played) { played == action }
  claim if succeeds { Game.play.calls.size == 1 }

  // It's played on this table's season, and the table keeps what it did.
  claim before Game.play(given, _, _) { old @season is some(was) and identical(given, was) }
  claim every Game.play(played, _, _) returned _ {
    if @season is some(kept) { identical(kept, played) }
  }

  seat = @player(client).seat
  edit season = @season else fail Refused { text: "The season hasn't begun. Try: start\n" }
  events = season.play(seat, action) catch e {
    text = match e {
      canyon.Refusal(refusal) => news.canyon_refusal(refusal)
      game.Refusal(refusal) => news.game_refusal(refusal)
    }

    fail Refused { text }
  }

  @tell_all(news.report(events, season))
}

fn Party.player_to_move(self) -> edit Player? {
  seat = try @season?.turn
  @players.first_where(player => player.seat == seat) else panic("whoever leaves is retired")
}

// Lets the bots move, and then prompts the next person, or else ends the season.
fn Party.play_to_next_person_or_end(edit self, now: MonotonicTime) -> List<Message> {
  proved require @season is not none and any player in @players { player.is_person() }
  claim not @is_stalled()
  claim before Bot.take_turn(given, played, seat) { (old self).remembers(played, seat, given) }
  claim @keeps_memories(old self)
  claim @players.size == (old @players).size
  claim every was in old @players {
    any player in @players { player.is_same_as(was) }
  }

  claim every player in @players {
    any was in old @players { player.is_same_as(was) }
  }

  claim old @season is some(was)
    and if @season is some(kept) {
      @turn_began == now
        and @season_changed_only_by_bots(was, kept)
        and was.turn is some(first)
        and @has_passed_no_person(was.day, first, kept)
    } else if was.turn is some(first) {
      was.day == game.season_days and @has_no_person_from(first)
    }

  report = @play_bots()
  moves = if report == "" { [] } else { @tell_all(report) }
  if @player_to_move() is some(player) {
    @turn_began = now
    return moves + @announce_turn(player)
  }

  scores = @end_season()
  @rotate_seats()
  moves + @tell_all(scores + @roster())
}

// Prompts the person whose turn it is, and tells the others.
fn Party.announce_turn(self, player: Player) -> List<Message> {
  season = @season else panic("turns are only taken during a season")
  client = player.client() else panic("the bots have moved")
  others = @tell_all("It's {player.name}'s turn.\n").filter(note => note.to != client)
  others + [Message { to: client, text: view.prompt(season, player.seat) }]
}

// Returns the final scores.
fn Party.end_season(edit self) -> Text {
  season = @season.take() else panic("only a season that has begun can end")
  view.final_scores(season, @bots())
}

// Someone else leads the next season.
fn Party.rotate_seats(edit self) {
  proved require @season is none

  @players.push(@players.remove(0))
}
