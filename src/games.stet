// Where the orders of calls come from. A seed has many streams of random numbers. Those from 0 up
// are for practice, which is anything that shapes the plan. The negative ones are held out, and
// package.stet lets only the report ask for them.
import random { Rng }
import ./cards { Count, Symbol }
import ./shuffler { Shuffler, burst, padded_size, streams }

// A run is split into this many parts on any machine, so a seed always gives the same plan.
pub const parts = 32

pub type Part = Int where 0 <= it < parts

// Parts are shuffled side by side, and each team of them is one core's job.
pub const teams = parts / streams

pub type Team = Int where 0 <= it < teams

// A run of games. Each part of it has a stream to itself.
pub type Games { seed: Int, pub readonly first_stream: Int, pub readonly count: Size }

// Hands out practice games, and never the same ones twice.
pub type Practice { seed: Int, pub readonly streams_used: Size = 0 }

pub fn Practice.new(seed: Int) -> Practice { Practice { seed } }

pub fn Practice.games(edit self, count: Size) -> Games {
  claim every part: Part {
    0 <= old @streams_used <= result.stream(part) < @streams_used
  }

  @streams_used += parts
  Games { seed: @seed, first_stream: @streams_used - parts, count }
}

// Returns a generator for choices other than the calls, such as the deal.
pub fn Practice.rng(edit self) -> Rng {
  @streams_used += 1
  random.stream(@seed, @streams_used - 1)
}

pub fn held_out(seed: Int, count: Size) -> Games {
  claim every part: Part { result.stream(part) < 0 }

  Games { seed, first_stream: -parts, count }
}

pub fn Games.stream(self, part: Part) -> Int { @first_stream + part }

pub fn Games.rng(self, part: Part) -> Rng { random.stream(@seed, @stream(part)) }

pub fn Games.count_in(self, part: Part) -> Size { (@count + part) / parts }

pub spec fn calls_each_once(calls: [Symbol], symbol_count: Int) -> Bool {
  every symbol: Symbol { symbol >= symbol_count or calls.count_of(symbol) == 1 }
}

pub const max_batch = 512

// The orders of the calls in some games, one after another. Each is padded as the shuffler says.
pub type Batch {
  pub readonly calls: [Symbol],
  pub readonly symbol_count: Count,
  pub readonly size: Size,
}
  where size <= max_batch,
    calls.size == size * padded_size(symbol_count),
    highest(calls) <= symbol_count

// Testing the calls here, with vectors, saves the engine from testing each one for every pattern.
simd fn highest(calls: [Symbol]) -> Symbol {
  claim every call in calls { call <= result }

  var most: Symbol = 0
  for call in calls { most = max(most, call) }

  most
}

pub fn Batch.new(calls: [Symbol], symbol_count: Count) -> Batch {
  Batch { calls, symbol_count, size: calls.size / padded_size(symbol_count) }
}

// One game's calls, or none if there's no such game.
pub spec fn Batch.calls_of(self, game: Int) -> [Symbol] {
  size = padded_size(@symbol_count)
  if 0 <= game and game * size + size <= @calls.size {
    @calls[game * size..game * size + size]
  } else {
    []
  }
}

pub inline fn Batch.order(self, game: u16) -> [Symbol] {
  claim result == @calls_of(game) and result.size == padded_size(@symbol_count)

  size = padded_size(@symbol_count)
  @calls[game * size..game * size + size]
}

// Calls `play` with all of one team's games, a batch at a time.
pub fn Games.each_batch(self, team: Team, symbol_count: Count, play: fn(Batch)) {
  first = team * streams
  rngs = List.filled_by(streams, k => @rng(first + k))
  counts = List.filled_by(streams, k => @count_in(first + k))
  var source = Shuffler.new(symbol_count, rngs)

  // With thousands of symbols, a full batch would take many megabytes.
  capacity = min(counts.sum(), if symbol_count <= 1024 { max_batch } else { burst })
  stride = padded_size(symbol_count)
  var calls = List.filled(capacity * stride + shuffler.overrun, Symbol(0)), size = 0

  // The first part is the shortest, and its bursts leave each part a few games to shuffle singly.
  bursts = counts[0] / shuffler.depth
  for _ in 0..bursts {
    source.next_burst(edit calls[size * stride..])
    size += burst
    if size == capacity {
      play(Batch.new(calls[..size * stride], symbol_count))
      size = 0
    }
  }

  for stream, count in counts {
    for _ in bursts * shuffler.depth..count {
      source.next_game(stream, edit calls[size * stride..])
      size += 1
    }
  }

  if size > 0 { play(Batch.new(calls[..size * stride], symbol_count)) }
}
