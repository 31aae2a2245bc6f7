// The players at one table, and their season if it has begun. Methods return what to tell whom.
// This file has the state and what's always true of it, and each job has a file in party/.
part party/seating, party/rewards, party/turns, party/clock, party/away, party/bots
part party/turn_rules, party/bot_rules

import ./bot { Bot, Temper }
import ./canyon { Seat }
import ./game { Action, Game }
import ./news
import ./rewards { Reward, Rewards }
import ./trail { Place }
import ./view

pub type ClientId = Int

pub data Message { to: ClientId, text: Text }

// A command that fails with this has changed nothing.
pub data Refused { text: Text }

type Controller = person(ClientId) | bot(Bot)

data Player {
  controller: Controller,
  name: Text,
  seat: Seat = 0,          // dealt by `start`
  missed_turns: Size = 0,  // those that have run out of time this season, since their last line
}

fn Player.client(self) -> ClientId? {
  if @controller is :person(client) { client } else { none }
}

fn Player.is_person(self) -> Bool { @controller is :person(_) }

pub type Party {
  players: List<Player> = [],
  rewards: Rewards = Rewards(),
  season: Game? = none,
  turn_began: MonotonicTime = MonotonicTime.distant_past(),
}
  claim @players.size <= max_players
  claim every later in 0..@players.size {
    every at in 0..later {
      @players[at].name != @players[later].name
        and (not @players[at].is_person() or @players[at].client() != @players[later].client())
    }
  }
  // During a season, those who are still playing are just those at the table, each with the mule
  // that has their name. So the turn never rests with someone who has gone.
  claim if @season is some(season) {
    season.playing == @players.map(player => player.seat) and every player in @players {
      season.canyon.carriers.get(player.seat) is some(carrier) and carrier.name == player.name
    }
  }
  claim if @season is some(season) { season.has_unique_names() }
  // A season is played for the table's rewards, and only setting one changes them.
  claim if @season is some(season) { season.canyon.rewards == @rewards }
  claim every pub method except [set_reward] { @rewards == old @rewards }
  // A bot is never away.
  claim every player in @players { player.is_person() or player.missed_turns == 0 }
  // The turn never rests with a bot, and a season that's over is cleared at once, so that the table
  // can start another.
  claim every pub method {
    if not (old self).is_stalled() { not @is_stalled() }
  }
  // Only the clock counts a turn as missed, and only a line or a new season clears the count.
  claim every pub method except [skip_turn_if_overdue, hear_from, start] {
    every player in @players {
      player.missed_turns == (old self).missed_turns_of(player.client())
    }
  }
  // A bot begins each turn with just what the table remembered of it, the table keeps what that
  // turn left, and nothing else changes what it remembers.
  claim every pub method {
    before Bot.take_turn(given, season, seat) { (old self).remembers(season, seat, given) }
  }
  claim every pub method { @keeps_memories(old self) }

pub fn Party.new() -> Party {
  claim result.season is none and result.rewards == Rewards()

  Party {}
}

fn Party.player(self, client: ClientId) -> edit Player {
  @players.first_where(player => player.client() == client)
    else panic("the client is at this table")
}

fn Party.tell_all(self, text: Str) -> List<Message> {
  @players.filter_map(player => Message { to: try player.client(), text })
}

fn Party.bots(self) -> view.Bots {
  var bots = Map<Text, Temper>()
  for player in @players {
    if player.controller is :bot(brain) { bots[player.name] = brain.temper }
  }

  bots
}

pub fn Party.look(self) -> Text {
  if @season is some(season) { view.look(season, @bots()) } else { @roster() }
}
