// The canyon's map: its places, the paths between them, what a step eats and what mail pays.

pub const place_count = 12
pub const descent_oats = 1
pub const climb_oats = 2
const pay_by_depth = [0, 4, 9, 18, 34, 60]
const bonus_per_depth = 2

// Each name begins with a different letter, so that players can type just that.
pub table Place | depth: Int {
  rim           | 0
  juniper       | 1
  overlook      | 1
  mine          | 2
  spring        | 2
  fort          | 2
  echo          | 3
  cave          | 3
  terrace       | 3
  narrows       | 4
  dunes         | 4
  bottom        | 5
}

table leads_down(upper: Place, lower: Place) -> Bool {
  :rim               | :juniper or :overlook => true
  :juniper           | :mine or :spring      => true
  :overlook          | :spring or :fort      => true
  :mine              | :echo                 => true
  :spring            | :cave or :terrace     => true
  :fort              | :terrace              => true
  :echo or :cave     | :narrows              => true
  :terrace           | :dunes                => true
  :narrows or :dunes | :bottom               => true
  _                  | _                     => false
}

// Returns the oats that one step eats, or none if no path joins the two places.
pub fn step_oats(from: Place, to: Place) -> Size? {
  // Every step eats, and climbing eats more.
  claim if result is some(oats) {
    oats == if to.depth < from.depth { 2 } else { 1 }
  }

  if leads_down(from, to) { descent_oats } else if leads_down(to, from) { climb_oats } else { none }
}

// Every path can be walked both ways, and changes the depth by one.
claim every from: Place, to: Place {
  if step_oats(from, to) is not none {
    step_oats(to, from) is not none and (from.depth - to.depth).abs() == 1
  }
}

pub fn Place.neighbors(self) -> List<Place> {
  Place.all.filter(other => step_oats(self, other) is not none)
}

// The oats that it takes to climb straight to the rim.
pub fn Place.oats_to_rim(self) -> Int { @depth * climb_oats }

// What a delivery earns, before any reward. The first mail of the season at a place earns more.
pub fn Place.pay(self, is_first: Bool) -> Int {
  pay_by_depth[@depth] + if is_first { @depth * bonus_per_depth } else { 0 }
}

// A deeper delivery always pays more, whoever was first.
claim every deep: Place, shallow: Place, deep_is_first: Bool, shallow_is_first: Bool {
  if deep.depth > shallow.depth { deep.pay(deep_is_first) > shallow.pay(shallow_is_first) }
}
