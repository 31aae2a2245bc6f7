// Everything on the trail, and the only code that can move an oat or a coin. Turns are game's job.
import ./trail { Place }

pub const max_load = 12
pub const sack_weight = 2

// A carrier's position in `Canyon.carriers`, which is also the order of play.
pub type Seat = Size

pub data Carrier {
  name: Text,
  place: Place = :rim,
  oats: Size = 0,
  sacks: List<Place> = [],  // where each sack on the mule is going
}

pub type Refusal = no_path(from: Place, to: Place) | too_few_oats(needed: Int, carried: Int)

pub type Canyon {
  pub readonly carriers: List<Carrier>,
  pub readonly issued: Int = 0,
  pub readonly eaten: Int = 0,
}
  // Every oat issued is carried or eaten.
  claim @issued == @carriers.sum(carrier => carrier.oats) + @eaten
  // No mule exceeds its load.
  claim every carrier in @carriers { carrier.oats + sack_weight * carrier.sacks.size <= max_load }

pub fn Canyon.new() -> Canyon { Canyon { carriers: [] } }

pub fn Canyon.add_carrier(edit self, name: Str) { @carriers.push(Carrier { name }) }

// The most oats that fit beside the mail.
pub fn Carrier.max_oats(self) -> Int { max_load - sack_weight * @sacks.size }

// Takes one step. A mule that sets out from the rim first has the rest of its load filled with
// oats.
pub fn Canyon.travel(edit self, seat: Seat, to: Place) {
  require seat < @carriers.size
  claim if fails { self == old self }

  edit carrier = @carriers[seat]
  needed = trail.step_oats(carrier.place, to) else fail Refusal.no_path(carrier.place, to)
  loaded = if carrier.place == :rim { carrier.max_oats() } else { carrier.oats }
  if loaded < needed { fail Refusal.too_few_oats(needed, loaded) }

  @issued += loaded - carrier.oats
  @eaten += needed
  carrier.oats = loaded - needed
  carrier.place = to
}
