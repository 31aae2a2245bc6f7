// The players at one table, and their season if it has begun. Methods return what to tell whom.
part party_rules

import ./bot { Bot, Temper }
import ./canyon { Seat }
import ./game { Action, Game }
import ./news
import ./rewards { Reward, Rewards }
import ./trail { Place }
import ./view

const max_players = 6
const turn_limit = 2m
const missed_turns_when_away = 2

pub type ClientId = Int

pub data Message { to: ClientId, text: Text }

// A command that fails with this has changed nothing.
pub data Refused { text: Text }

type Controller = person(ClientId) | bot(Bot)

data Player {
  controller: Controller,
  name: Text,
  seat: Seat = 0,          // dealt by `start`
  missed_turns: Size = 0,  // those that have run out of time this season, since their last line
}

fn Player.client(self) -> ClientId? {
  if @controller is :person(client) { client } else { none }
}

fn Player.is_person(self) -> Bool { @controller is :person(_) }

fn Player.is_away(self) -> Bool { @missed_turns >= missed_turns_when_away }

pub type Party {
  players: List<Player> = [],
  rewards: Rewards = Rewards(),
  season: Game? = none,
  turn_began: MonotonicTime = MonotonicTime.distant_past(),
}
  claim @players.size <= max_players
  claim every later in 0..@players.size {
    every at in 0..later {
      @players[at].name != @players[later].name
        and (not @players[at].is_person() or @players[at].client() != @players[later].client())
    }
  }
  // During a season, those who are still playing are just those at the table, each with the mule
  // that has their name. So the turn never rests with someone who has gone.
  claim if @season is some(season) {
    season.playing == @players.map(player => player.seat) and every player in @players {
      season.canyon.carriers.get(player.seat) is some(carrier) and carrier.name == player.name
    }
  }
  claim if @season is some(season) { season.has_unique_names() }
  // A season is played for the table's rewards, and only setting one changes them.
  claim if @season is some(season) { season.canyon.rewards == @rewards }
  claim every pub method except [set_reward] { @rewards == old @rewards }
  // A bot is never away.
  claim every player in @players { player.is_person() or player.missed_turns == 0 }
  // The turn never rests with a bot, and a season that's over is cleared at once, so that the table
  // can start another.
  claim every pub method {
    if not (old self).is_stalled() { not @is_stalled() }
  }
  // Only the clock counts a turn as missed, and only a line or a new season clears the count.
  claim every pub method except [skip_turn_if_overdue, hear_from, start] {
    every player in @players {
      player.missed_turns == (old self).missed_turns_of(player.client())
    }
  }
  // A bot begins each turn with just what the table remembered of it, the table keeps what that
  // turn left, and nothing else changes what it remembers.
  claim every pub method {
    before Bot.take_turn(given, season, seat) { (old self).remembers(season, seat, given) }
  }
  claim every pub method { @keeps_memories(old self) }

pub fn Party.new() -> Party {
  claim result.season is none and result.rewards == Rewards()

  Party {}
}

// Bots don't keep a table open.
pub fn Party.is_empty(self) -> Bool { not @players.any(player => player.is_person()) }

fn Party.player(self, client: ClientId) -> edit Player {
  @players.first_where(player => player.client() == client)
    else panic("the client is at this table")
}

fn Party.tell_all(self, text: Str) -> List<Message> {
  @players.filter_map(player => Message { to: try player.client(), text })
}

fn Party.bots(self) -> view.Bots {
  var bots = Map<Text, Temper>()
  for player in @players {
    if player.controller is :bot(brain) { bots[player.name] = brain.temper }
  }

  bots
}

fn Party.roster(self) -> Text {
  bots = @bots()
  titles = @players.map(player => view.title(player.name, bots))
  "Seated: {titles.join(", ")}. Type \"start\" to begin a season.\n"
}

pub fn Party.look(self) -> Text {
  if @season is some(season) { view.look(season, @bots()) } else { @roster() }
}

pub fn Party.map(self) -> Text { view.map(@rewards) }

pub fn Party.join(edit self, client: ClientId, name: Str) -> List<Message> {
  require not @players.any(player => player.client() == client)
  claim @has_same_turn(old self)

  if @season is not none or @players.size >= max_players {
    why = if @season is none { "full" } else { "in the middle of a season" }
    fail Refused { text: "That table is {why}. Open another with: join NAME TABLE\n" }
  }

  @sit_down(Player { controller: :person(client), name })
}

pub fn Party.seat_bot(edit self, name: Str, temper: Temper) -> List<Message> {
  claim succeeds
    == (old @season is none
      and old @players.size < max_players
      and not any player in old @players { player.name == name })
  claim if succeeds {
    @players == old @players + [Player { controller: :bot(Bot(temper)), name }]
  } else {
    identical(self, old self)
  }

  if @season is not none {
    fail Refused { text: "Bots can only sit down between seasons.\n" }
  }

  if @players.size >= max_players { fail Refused { text: "This table is full.\n" } }
  @sit_down(Player { controller: :bot(Bot(temper)), name })
}

fn Party.sit_down(edit self, newcomer: Player) -> List<Message> {
  proved require @season is none and @players.size < max_players and newcomer.missed_turns == 0
  proved require not newcomer.is_person()
    or not any player in @players { player.client() == newcomer.client() }

  if @players.any(player => player.name == newcomer.name) {
    fail Refused { text: "Someone at that table has that name.\n" }
  }

  @players.push(newcomer)
  @tell_all("{newcomer.name} sits down. {@roster()}")
}

pub fn Party.dismiss(edit self, name: Str) -> List<Message> {
  // Only a bot can be dismissed, and only between seasons.
  claim succeeds
    == (old @season is none
      and any player in old @players { player.name == name and not player.is_person() })
  claim if succeeds {
    every player: Player {
      @players.has(player) == ((old @players).has(player) and player.name != name)
    }
  } else {
    identical(self, old self)
  }

  if @season is not none {
    fail Refused { text: "Bots can only be dismissed between seasons.\n" }
  }

  at = @players.find_where(player => player.name == name and not player.is_person())
    else fail Refused { text: "No bot at this table has that name.\n" }
  @players.remove(at)
  @tell_all("{name} leaves the table.\n")
}

pub fn Party.set_reward(
  edit self,
  client: ClientId,
  place: Place,
  reward: Reward,
) -> List<Message> {
  // It's refused only during a season, at the rim, or if a deeper place would pay no more.
  claim succeeds == (old @season is none and (old @rewards).allows(place, reward))

  // That place gets that reward, and nothing else changes.
  claim if succeeds {
    identical(self, Party { ..old self, rewards: @rewards }) and every other: Place {
      @rewards.at(other) == if other == place { reward } else { (old @rewards).at(other) }
    }
  } else {
    identical(self, old self)
  }

  if @season is not none {
    fail Refused { text: "Rewards can only be set between seasons.\n" }
  }

  @rewards.set(place, reward) catch refusal { fail Refused { text: news.reward_refusal(refusal) } }
  @tell_all("{@player(client).name} sets the reward at {place.name} to {news.coins(reward)}.\n")
}

pub fn Party.start(edit self, now: MonotonicTime) -> List<Message> {
  require not @is_empty()
  claim succeeds == (old @season is none)
  claim if succeeds { @turn_began == now } else { identical(self, old self) }

  // A season begins with nobody away.
  claim if succeeds {
    every player in @players { player.missed_turns == 0 }
  }

  if @season is not none { fail Refused { text: "The season has already begun.\n" } }
  for seat in 0..@players.size {
    @players[seat].seat = seat
    @players[seat].missed_turns = 0
  }

  names = @players.map(player => player.name)
  @season = Game(names, @rewards)

  var opening = "The season begins. Order of play: {names.join(", ")}.\n"
  if @is_timed() {
    opening.add("Each turn lasts {turn_limit.seconds()} seconds at most.\n")
  }

  @tell_all(opening + @map()) + @begin_turn(now)
}

pub fn Party.act(edit self, client: ClientId, action: Action, now: MonotonicTime) -> List<Message> {
  // A client moves only on their own turn, and can then make any move that the game allows.
  claim succeeds
    == ((old self).has_turn(client)
      and old @season is some(was)
      and was.turn is some(mover)
      and game.is_allowed(was.canyon, mover, action))

  // That move is made once, at this table, and only bots move after it.
  claim before Party.make_move(given, _, made) { made == action and identical(given, old self) }
  claim if succeeds { Party.make_move.calls.size == 1 }
  claim every Party.make_move(moved, _, _) returned _ {
    if @season is some(kept) {
      moved.season is some(played) and @have_only_bots_moved(played, kept)
    }
  }

  // Neither a refusal nor a free action buys any time.
  claim if fails { identical(self, old self) }
  claim if succeeds {
    if action.ends_turn() { @has_moved_on(old self, now) } else { @has_same_turn(old self) }
  }

  var messages = @make_move(client, action)
  if action.ends_turn() { messages.append(@begin_turn(now)) }
  messages
}

fn Party.make_move(edit self, client: ClientId, action: Action) -> List<Message> {
  // The game is given that move, once.
  claim before Game.play(_, _, played) { played == action }
  claim if succeeds { Game.play.calls.size == 1 }

  // It's played on this table's season, and the table keeps what it did.
  claim before Game.play(given, _, _) { old @season is some(was) and identical(given, was) }
  claim every Game.play(played, _, _) returned _ {
    if @season is some(kept) { identical(kept, played) }
  }

  seat = @player(client).seat
  edit season = @season else fail Refused { text: "The season hasn't begun. Try: start\n" }
  events = season.play(seat, action) catch e {
    text = match e {
      canyon.Refusal(refusal) => news.canyon_refusal(refusal)
      game.Refusal(refusal) => news.game_refusal(refusal)
    }

    fail Refused { text }
  }

  @tell_all(news.report(events, season))
}

pub fn Party.leave(edit self, client: ClientId, now: MonotonicTime) -> List<Message> {
  claim every player in @players { player.client() != client }

  // Everyone else stays, unless they're all bots. Then the season goes too.
  spec is_last = every player in old @players {
    not player.is_person() or player.client() == client
  }

  claim if is_last {
    @players.is_empty() and @season is none
  } else {
    every was in old @players {
      was.client() == client or any player in @players { player.is_same_as(was) }
    }
  }

  // Every mule, store and coin stays where it is, unless the turn passes at a table with bots.
  claim if @season is some(kept) {
    old @season is some(was)
      and @keeps_other_mules(was, kept)
      and (kept.canyon == was.canyon
        or ((old self).has_turn(client) and any player in @players { not player.is_person() }))
  }

  // A player who leaves on their turn passes it on, and anyone else leaves it where it is.
  // The last person always has the turn, since a table is never stalled.
  claim if (old self).has_turn(client) {
    @has_moved_on(old self, now)
  } else if not (is_last and (old self).is_stalled()) {
    @has_same_turn(old self)
  }

  leaver = @player(client)
  var messages = @tell_all("{leaver.name} leaves the table.\n")
  if not @players.any(player => player.is_person() and player.client() != client) {
    // The bots don't play on by themselves.
    @season = none
    @players.clear()
    return messages
  }

  prove if @season is some(was) {
    @players.filter(player => player.client() != client).map(player => player.seat)
      == was.playing.filter(seat => seat != leaver.seat)
  } by {
    prove every player in @players { (player.client() == client) == (player.seat == leaver.seat) }
    seats_without(@players, client, leaver.seat)
  }

  @players.retain(player => player.client() != client)
  edit season = @season else return messages
  had_turn = season.turn == leaver.seat
  season.retire(leaver.seat)
  if had_turn {
    spec day = (old @season)?.day else 0
    prove every player in @players { season.playing.has(player.seat) }
    prove @has_passed_no_person(day, leaver.seat + 1, season)
    messages.append(@begin_turn(now))
  }

  messages
}

pub fn Party.has_missed_turns(self, client: ClientId) -> Bool { @player(client).missed_turns > 0 }

// The client has sent a line, whatever becomes of it.
pub fn Party.hear_from(edit self, client: ClientId) -> List<Message> {
  // Their count starts afresh, and nothing else changes, not even the turn's clock.
  claim identical(self, Party { ..old self, players: @players })
  claim @players.size == (old @players).size and every at, was in old @players {
    @players[at] == if was.client() == client { Player { ..was, missed_turns: 0 } } else { was }
  }

  edit player = @player(client)
  was_away = player.is_away()
  player.missed_turns = 0
  if was_away { @tell_all("{player.name} is back.\n") } else { [] }
}

// The only person at a table keeps nobody waiting.
fn Party.is_timed(self) -> Bool {
  @season is not none and @players.count(player => player.is_person()) > 1
}

fn Party.is_out_of_time(self, now: MonotonicTime) -> Bool {
  @is_timed() and now - @turn_began >= turn_limit
}

// It's the turn of a player who is away, and a person who isn't is waiting.
fn Party.is_held_up(self) -> Bool {
  @players.any(player => player.is_away() and @season?.turn == player.seat)
    and @players.any(player => player.is_person() and not player.is_away())
}

pub fn Party.is_overdue(self, now: MonotonicTime) -> Bool { @is_out_of_time(now) or @is_held_up() }

pub fn Party.skip_turn_if_overdue(edit self, now: MonotonicTime) -> List<Message> {
  // A turn is skipped exactly when it has kept a rival waiting for two minutes, or else its player
  // is away and another person at the table isn't. Bots don't count.
  spec has_run_out = old @season is not none
    and (old @players).count(player => player.is_person()) > 1
    and now - old @turn_began >= 2m
  spec may_skip_early = any mover in old @players {
    (old self).has_turn(mover.client()) and mover.missed_turns >= 2 and any other in old @players {
      other.is_person() and other.client() != mover.client() and other.missed_turns < 2
    }
  }

  claim if has_run_out or may_skip_early {
    @has_moved_on(old self, now)
  } else {
    identical(self, old self)
  }

  // Everyone keeps their seat, and a turn is missed only by running out of time.
  claim @players.size == (old @players).size
  claim every player in @players {
    player.missed_turns
      == (old self).missed_turns_of(player.client())
        + if has_run_out and (old self).has_turn(player.client()) { 1 } else { 0 }
  }

  // The late player only waits.
  claim before Party.act(_, _, action, _) { action is :wait }

  if not @is_overdue(now) { return [] }
  late = @player_to_move() else panic("a season is cleared as soon as it's over")
  client = late.client() else panic("a bot moves as soon as its turn begins")
  notice = if @is_out_of_time(now) { @miss_turn(client) } else { [] }

  // Stating the count before the turn is played spares the prover a long search.
  prove every player in @players {
    @missed_turns_of(player.client())
      == (old self).missed_turns_of(player.client())
        + if has_run_out and (old self).has_turn(player.client()) { 1 } else { 0 }
  }

  notice + (@act(client, :wait, now) catch _ { panic("the player to move can always wait") })
}

fn Party.miss_turn(edit self, client: ClientId) -> List<Message> {
  edit late = @player(client)
  late.missed_turns += 1
  var notice = "{late.name} is out of time.\n"
  if late.missed_turns == missed_turns_when_away {
    notice.add("{late.name} is away, and is skipped until they type something.\n")
  }

  @tell_all(notice)
}

fn Party.player_to_move(self) -> Player? {
  seat = try @season?.turn
  @players.first_where(player => player.seat == seat) else panic("whoever leaves is retired")
}

// Plays the turns of the bots who come before the next person, and returns the news of them.
fn Party.play_bots(edit self) -> Text {
  proved require any player in @players { player.is_person() }
  claim @has_played_bots(old self)
  claim not @is_bot_at(@season?.turn)
  claim before Bot.take_turn(given, played, seat) { (old self).remembers(played, seat, given) }
  claim @keeps_memories(old self)

  edit season = @season else panic("turns are only taken during a season")
  var report = ""
  while season.turn is some(seat) {
    invariant @has_played_bots(old self)
    invariant @keeps_memories(old self)

    // No bot moves twice, since a person's turn comes first.
    invariant every Bot.take_turn(_, played, moved) returned _ {
      has_gone_by(moved, old @season, season) and any player in @players {
        player.seat == moved and is_named(played, moved, player.name)
      }
    }

    at = @players.find_where(player => player.seat == seat) else panic("whoever leaves is retired")
    edit mover = @players[at]
    :bot(brain) = edit mover.controller else break
    report.add("It's {mover.name}'s turn.\n{brain.take_turn(edit season, seat)}")
  }

  report
}

// Lets the bots move, and then prompts the next person, or else ends the season.
fn Party.begin_turn(edit self, now: MonotonicTime) -> List<Message> {
  proved require any player in @players { player.is_person() }
  claim not @is_stalled()
  claim before Bot.take_turn(given, played, seat) { (old self).remembers(played, seat, given) }
  claim @keeps_memories(old self)
  claim @players.size == (old @players).size
  claim every was in old @players {
    any player in @players { player.is_same_as(was) }
  }

  claim every player in @players {
    any was in old @players { player.is_same_as(was) }
  }

  claim old @season is some(was)
    and if @season is some(kept) {
      @turn_began == now
        and @have_only_bots_moved(was, kept)
        and was.turn is some(first)
        and @has_passed_no_person(was.day, first, kept)
    } else if was.turn is some(first) {
      was.day == game.season_days and @has_no_person_from(first)
    }

  report = @play_bots()
  moves = if report == "" { [] } else { @tell_all(report) }
  season = @season else panic("turns are only taken during a season")
  if @player_to_move() is some(player) and player.client() is some(client) {
    @turn_began = now
    others = @tell_all("It's {player.name}'s turn.\n").filter(note => note.to != client)
    return moves + others + [Message { to: client, text: view.prompt(season, player.seat) }]
  }

  scores = view.final_scores(season, @bots())
  @season = none
  @players.push(@players.remove(0))  // Someone else leads next time.
  moves + @tell_all(scores + @roster())
}
