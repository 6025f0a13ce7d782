// Bit-sliced bingo. Each bit of a word is a lane, which stands for one card (or, in the tuner, for
// one game), so a single AND tests a square in 64 of them. Four words make one AVX2 vector.
import ./patterns { Shape }

const words = 4
pub const width = 64 * words

pub type Lanes = [u64; words]

pub const no_lanes: Lanes = [0; words]
pub const all_lanes: Lanes = [u64.max_value(); words]

pub inline fn both(a: Lanes, b: Lanes) -> Lanes {
  var out = no_lanes
  for k in 0..words { out[k] = a[k] & b[k] }
  out
}

pub inline fn either(a: Lanes, b: Lanes) -> Lanes {
  var out = no_lanes
  for k in 0..words { out[k] = a[k] | b[k] }
  out
}

pub inline fn count(lanes: Lanes) -> Int {
  var total = 0
  for word in lanes { total += word.count_ones() }
  total
}

pub inline fn set(edit lanes: Lanes, lane: Int) {
  require 0 <= lane < width

  lanes[lane >> 6] |= u64(1) << (lane & 63)
}

pub inline fn each_lane(lanes: Lanes, visit: fn(Int)) {
  for k, word in lanes {
    var remaining = word
    while remaining != 0 {
      visit(64 * k + remaining.trailing_zeros())
      remaining &= remaining - 1
    }
  }
}

// Returns the lanes in which some shape is fully marked, given the marked lanes of each square.
pub inline fn complete(shapes: [Shape], marks: [Lanes]) -> Lanes {
  var won = no_lanes
  for shape in shapes {
    var full = all_lanes
    for square in shape { full = both(full, marks[square]) }
    won = either(won, full)
  }

  won
}

// Returns the lanes in which some shape lacks at most one mark.
pub inline fn nearly_complete(shapes: [Shape], marks: [Lanes]) -> Lanes {
  var close = no_lanes
  for shape in shapes {
    var full = all_lanes, nearly = all_lanes
    for square in shape {
      nearly = either(both(nearly, marks[square]), full)
      full = both(full, marks[square])
    }

    close = either(close, nearly)
  }

  close
}
