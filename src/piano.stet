// The piano and its six ropes. Heights are in notches of a pulley.
import ./family { Relative }

pub const floor_height = 12
pub const top = 4 * floor_height

// A pulley jams when its rope is this far above the lowest one, so the piano never tips over.
pub const max_lead = 14

pub type Height = Int where 0 <= it <= top
pub type Pull = Int where 0 <= it <= max_lead
pub type Lean = level | tilted | steep

pub type Piano { pub readonly heights: [Height; 6] = [0; 6] }
  claim every a in 0..6 {
    every b in 0..6 { @heights[a] - @heights[b] <= max_lead }
  }

pub fn Piano.new() -> Piano { Piano {} }

pub fn Piano.height(self, who: Relative) -> Height { @heights[Int(who)] }

pub fn Piano.lowest(self) -> Relative {
  claim every who: Relative { @height(result) <= @height(who) }

  Relative.all.min_by(who => @height(who)) else panic("there are six ropes")
}

pub fn Piano.highest(self) -> Relative {
  claim every who: Relative { @height(result) >= @height(who) }

  Relative.all.max_by(who => @height(who)) else panic("there are six ropes")
}

// The last floor that the whole piano has reached, where the street is 0.
pub fn Piano.floor(self) -> Int { @height(@lowest()) / floor_height }

pub fn Piano.is_up(self) -> Bool {
  claim result == every at in 0..6 { @heights[at] == top }

  @height(@lowest()) == top
}

// Whether no rope is more than so many notches above another.
spec fn Piano.is_within(self, notches: Int) -> Bool {
  every a in 0..6 {
    every b in 0..6 { @heights[a] - @heights[b] <= notches }
  }
}

// Whether a rope is the highest, or shares that place.
spec fn Piano.leads(self, who: Relative) -> Bool {
  every other: Relative { @height(other) <= @height(who) }
}

pub fn Piano.lean(self) -> Lean {
  claim (result is :level) == @is_within(4)
  claim (result is :steep) == not @is_within(9)

  match @height(@highest()) - @height(@lowest()) {
    0..=4 => :level
    5..=9 => :tilted
    else => :steep
  }
}

// Whether a rope has gone as far as it can in the turn since `before`.
pub spec fn Piano.is_stopped(self, at: Int, before: Piano) -> Bool {
  require 0 <= at < 6

  @heights[at] == top or any other in 0..6 { @heights[at] == before.heights[other] + max_lead }
}

// Pulls all six ropes at once.
pub fn Piano.haul(edit self, pulls: [Pull; 6]) {
  // No rope slips, or rises by more than it was pulled.
  claim every at in 0..6 { 0 <= @heights[at] - old @heights[at] <= pulls[at] }

  // The lowest rope never jams, so there's always a way up.
  claim every at in 0..6 {
    if (old @heights).all(other => old @heights[at] <= other) {
      @heights[at] == min(old @heights[at] + pulls[at], top)
    }
  }

  // A rope only falls short of its pull at the top, or if it has jammed.
  claim every at in 0..6 {
    @heights[at] == old @heights[at] + pulls[at] or @is_stopped(at, old self)
  }

  ceiling = min(@height(@lowest()) + max_lead, top)
  for at in 0..6 { @heights[at] = min(@heights[at] + pulls[at], ceiling) }
}

// A tilt is a lurch: the piano leans further than it did, or it leans another way.
pub fn is_tilt(before: Piano, after: Piano) -> Bool {
  // It can't go out of level without a tilt, and it can't tilt by standing still.
  claim if before.lean() is :level { result == (after.lean() is not :level) }
  claim if before == after { not result }

  // Leaning a grade further is always a tilt. Otherwise it's one if it's out of level and the
  // highest corner has been overtaken. If corners shared that place, any of them may stand for it.
  claim if Int(after.lean()) > Int(before.lean()) {
    result
  } else {
    any who: Relative {
      before.leads(who) and result == (after.lean() is not :level and not after.leads(who))
    }
  }

  has_swung = after.height(after.highest()) > after.height(before.highest())
  Int(after.lean()) > Int(before.lean()) or (after.lean() is not :level and has_swung)
}
