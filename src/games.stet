// Where the orders of calls come from. A seed has many streams of random numbers. Those from 0 up
// are for practice, which is anything that shapes the plan. The negative ones are held out, and
// package.stet lets only the report ask for them.
import random { Rng }
import ./cards { Count, Symbol }

// A run is split into this many parts on any machine, so a seed always gives the same plan.
pub const parts = 32

pub type Part = Int where 0 <= it < parts

// A run of games. Each part of it has a stream to itself.
pub type Games { seed: Int, pub readonly first_stream: Int, pub readonly count: Size }

// Hands out practice games, and never the same ones twice.
pub type Practice { seed: Int, pub readonly streams_used: Size = 0 }

pub fn Practice.new(seed: Int) -> Practice { Practice { seed } }

pub fn Practice.games(edit self, count: Size) -> Games {
  claim every part: Part {
    0 <= old @streams_used <= result.stream(part) < @streams_used
  }

  @streams_used += parts
  Games { seed: @seed, first_stream: @streams_used - parts, count }
}

// Returns a generator for choices other than the calls, such as the deal.
pub fn Practice.rng(edit self) -> Rng {
  @streams_used += 1
  random.stream(@seed, @streams_used - 1)
}

pub fn held_out(seed: Int, count: Size) -> Games {
  claim every part: Part { result.stream(part) < 0 }

  Games { seed, first_stream: -parts, count }
}

pub fn Games.stream(self, part: Part) -> Int { @first_stream + part }

// Calls `play` with the order of the calls in each of one part's games.
pub fn Games.each_order(self, part: Part, symbol_count: Count, play: fn([Symbol])) {
  var rng = random.stream(@seed, @stream(part))
  var calls = List.filled_by(symbol_count, symbol => Symbol(symbol))
  for _ in 0..(@count + part) / parts {
    rng.shuffle(edit calls)
    play(calls)
  }
}
