// What a table has added to the pay at each place.
import ./trail { Place, place_count }

pub const max_reward = 30

pub type Reward = Int where 0 <= it <= max_reward  // in coins for each delivery

pub type Refusal =
  | at_rim
  | outpays_deeper(shallow: Place, first_pay: Int, deep: Place, later_pay: Int)

pub type Rewards { coins: [Reward; place_count] = [0; place_count] }
  claim @coins[Int(Place.rim)] == 0
  claim favors_depth(@coins)

// With these rewards, a deeper delivery always pays more, whoever was first.
spec fn favors_depth(coins: [Reward]) -> Bool {
  coins.size == place_count
    and every deep: Place, shallow: Place, deep_is_first: Bool, shallow_is_first: Bool {
      if deep.depth > shallow.depth {
        deep.pay(deep_is_first) + coins[Int(deep)]
          > shallow.pay(shallow_is_first) + coins[Int(shallow)]
      }
    }
}

// No place has a reward.
pub fn Rewards.new() -> Rewards {
  claim every place: Place { result.at(place) == 0 }

  Rewards {}
}

pub fn Rewards.at(self, place: Place) -> Reward { @coins[Int(place)] }

// What a delivery earns, with its reward.
pub fn Rewards.pay(self, place: Place, is_first: Bool) -> Int { place.pay(is_first) + @at(place) }

// No rewards that a table can have make a shallower delivery pay as much as a deeper one.
claim every rewards: Rewards, deep: Place, shallow: Place, deep_is_first: Bool, shallow_is_first: Bool {
  if deep.depth > shallow.depth {
    rewards.pay(deep, deep_is_first) > rewards.pay(shallow, shallow_is_first)
  }
}

// The place is below the rim, and deeper places would still pay more with this reward there.
pub spec fn Rewards.allows(self, place: Place, reward: Reward) -> Bool {
  place != :rim and favors_depth(@coins.with_item_at(Int(place), reward))
}

// Replaces the place's reward. Lowering one can be refused too, if a shallower place has one.
pub fn Rewards.set(edit self, place: Place, reward: Reward) {
  claim succeeds == (old self).allows(place, reward)
  claim every other: Place {
    @at(other) == if succeeds and other == place { reward } else { (old self).at(other) }
  }

  claim if fails { self == old self }

  var coins = @coins
  coins[Int(place)] = reward
  if place == :rim { fail Refusal.at_rim }
  for shallow in Place.all {
    first_pay = shallow.pay(true) + coins[Int(shallow)]
    for deep in Place.all {
      later_pay = deep.pay(false) + coins[Int(deep)]
      if deep.depth > shallow.depth and later_pay <= first_pay {
        fail Refusal.outpays_deeper(shallow, first_pay, deep, later_pay)
      }
    }
  }

  @coins = coins
}
