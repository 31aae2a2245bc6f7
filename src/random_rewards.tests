// A helper for other files' tests.
import random
import ./rewards { Rewards }
import ./trail { Place }

// Asks for any reward at each place, from the bottom up, and keeps those that are accepted.
pub fn random_rewards(edit rng: random.Rng) -> Rewards {
  var rewards = Rewards()
  for place in reverse Place.all {
    for _ in 0..rng.below(4) {
      rewards.set(place, rng.between(0, 30)) catch _ {}
    }
  }

  rewards
}
