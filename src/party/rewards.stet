// Setting a table's rewards, and showing them on its map.
part of party

pub fn Party.set_reward(
  edit self,
  client: ClientId,
  place: Place,
  reward: Reward,
) -> List<Message> {
  // It's refused only during a season, at the rim, or if a deeper place would pay no more.
  claim succeeds == (old @season is none and (old @rewards).allows(place, reward))

  // That place gets that reward, and nothing else changes.
  claim if succeeds {
    identical(self, Party { ..old self, rewards: @rewards }) and every other: Place {
      @rewards.at(other) == if other == place { reward } else { (old @rewards).at(other) }
    }
  } else {
    identical(self, old self)
  }

  if @season is not none {
    fail Refused { text: "Rewards can only be set between seasons.\n" }
  }

  @rewards.set(place, reward) catch refusal { fail Refused { text: news.reward_refusal(refusal) } }
  @tell_all("{@player(client).name} sets the reward at {place.name} to {news.coins(reward)}.\n")
}

pub fn Party.map(self) -> Text { view.map(@rewards) }
