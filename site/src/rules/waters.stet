// The reefs that can be dived, from the gentlest to the hardest.

// How much rock there is overhead.
pub type Cover = open | arches | cave

// `leg_presses` is the most that the pilot presses between two pearls, `clearance` is the least gap
// between its shell and the rock, and `sight` is how many seconds ahead the player's forecast runs.
// A named reef's `seed` makes it the same for everyone, and was picked for the shape of its route.
pub table Waters | title: Str | pearls: Int | leg_presses: Int | cover: Cover | has_vents: Bool
    | clearance: F64 | sight: Int | seed: Int {
  lagoon    | "Glass Lagoon"   | 4 | 2 | :open   | false | 130.0 | 9 | 1
  kelp      | "Kelp Gardens"   | 5 | 2 | :open   | false | 100.0 | 8 | 7
  arches    | "Rose Arches"    | 6 | 2 | :arches | false | 90.0  | 7 | 13
  vents     | "Ember Vents"    | 7 | 2 | :open   | true  | 80.0  | 7 | 11
  grotto    | "Lantern Grotto" | 8 | 3 | :cave   | false | 70.0  | 6 | 7
  uncharted | "Uncharted"      | 8 | 2 | :arches | true  | 85.0  | 7 | 1
}

// An uncharted reef's seed runs from 1 to this. slow/every_reef.stet tries them all.
pub const uncharted_reefs = 99_999

// In the first reefs, the page says which chamber to wait for. After that, there are only the
// lines.
pub fn Waters.is_guided(self) -> Bool { self is :lagoon | :kelp }

pub table blurb(waters: Waters) -> Str {
  :lagoon    => "Time slows while you learn"
  :kelp      => "Steer wide, then trim"
  :arches    => "Rock above, and no guide"
  :vents     => "Currents lift and drag"
  :grotto    => "Narrow, dark and long"
  :uncharted => "A new reef every time"
}

pub fn Waters.next(self) -> Waters { Waters.all[(Int(self) + 1) % Waters.all.size] }
