// Where the orders of calls come from. A seed has many streams of random numbers. Those from 0 up
// are for practice, which is anything that shapes the plan. The negative ones are held out, and
// package.stet lets only the report ask for them.
part proofs/batches

import random { Rng }
import ./cards { Count, Symbol }
import ./shuffler { Shuffler, burst, depth, padded_size, streams }
import ./stream { Place, calls_each_once, has_game, orders_call_each_once }

// A run is split into this many parts on any machine, so a seed always gives the same plan.
pub const parts = 32

pub type Part = Int where 0 <= it < parts

// Parts are shuffled side by side, and each team of them is one core's job.
pub const teams = parts / streams

pub type Team = Int where 0 <= it < teams

// A run of games. Each part of it has a stream to itself.
pub type Games { seed: Int, pub readonly first_stream: Int, pub readonly count: Size }
  where -parts <= first_stream <= 1 << 56

// Hands out practice games, and never the same ones twice.
pub type Practice { seed: Int, pub readonly streams_used: Size = 0 }

pub fn Practice.new(seed: Int) -> Practice { Practice { seed } }

pub fn Practice.games(edit self, count: Size) -> Games {
  claim every part: Part {
    0 <= old @streams_used <= result.stream(part) < @streams_used
  }

  @streams_used += parts
  Games { seed: @seed, first_stream: @streams_used - parts, count }
}

// Returns a generator for choices other than the calls, such as the deal.
pub fn Practice.rng(edit self) -> Rng {
  claim identical(result, random.stream(@seed, old @streams_used))
  claim @streams_used == old @streams_used + 1

  @streams_used += 1
  random.stream(@seed, @streams_used - 1)
}

pub fn held_out(seed: Int, count: Size) -> Games {
  claim every part: Part { result.stream(part) < 0 }
  claim result.count == count

  Games { seed, first_stream: -parts, count }
}

pub fn Games.stream(self, part: Part) -> Int { @first_stream + part }

pub fn Games.rng(self, part: Part) -> Rng {
  claim identical(result, @start(part))

  random.stream(@seed, @stream(part))
}

pub fn Games.count_in(self, part: Part) -> Size { (@count + part) / parts }

// The generator that a part begins with.
pub spec fn Games.start(self, part: Int) -> Rng {
  opaque

  random.stream(@seed, @stream(part.clamp(0, parts - 1)))
}

// The order of the calls in one of a part's games, which count from 1.
pub spec fn Games.order_of(self, part: Int, number: Int, symbol_count: Count) -> [Symbol] {
  Place { start: @start(part), played: number }.order(symbol_count, 0)
}

// Whether this is the order of one of the games that a team's parts have.
pub spec fn Games.has_order(self, team: Team, symbol_count: Count, order: [Symbol]) -> Bool {
  opaque

  any part in team * streams..team * streams + streams {
    any number in 1..=@count_in(part) { order == @order_of(part, number, symbol_count) }
  }
}

// Whether the first so many games in `calls` are all a team's.
spec fn Games.has_orders(
  self,
  team: Team,
  symbol_count: Count,
  calls: [Symbol],
  size: Int,
) -> Bool {
  every game in 0..size {
    @has_order(team, symbol_count, game_in(calls, symbol_count, game))
  }
}

// One of the games that lie end to end, or no calls if there's no such game.
pub spec fn game_in(calls: [Symbol], symbol_count: Count, game: Int) -> [Symbol] {
  size = padded_size(symbol_count)
  if 0 <= game and game * size + size <= calls.size {
    calls[game * size..game * size + size]
  } else {
    []
  }
}

pub const max_batch = 512

// The orders of the calls in some games, one after another. Each is padded as the shuffler says.
pub type Batch {
  pub readonly calls: [Symbol],
  pub readonly symbol_count: Count,
  pub readonly size: Size,
}
  where size <= max_batch,
    calls.size == size * padded_size(symbol_count),
    highest(calls) <= symbol_count
  // Each game calls every symbol once.
  claim every game in 0..@size {
    calls_each_once(game_in(@calls, @symbol_count, game), @symbol_count)
  }

// Testing the calls here, with vectors, saves the engine from testing each one for every pattern.
simd fn highest(calls: [Symbol]) -> Symbol {
  claim every call in calls { call <= result }

  var most: Symbol = 0
  for call in calls { most = max(most, call) }

  most
}

pub fn Batch.new(calls: [Symbol], symbol_count: Count) -> Batch {
  proved require every game in 0..calls.size / padded_size(symbol_count) {
    calls_each_once(game_in(calls, symbol_count, game), symbol_count)
  }

  claim result.calls == calls and result.symbol_count == symbol_count

  Batch { calls, symbol_count, size: calls.size / padded_size(symbol_count) }
}

pub spec fn Batch.calls_of(self, game: Int) -> [Symbol] { game_in(@calls, @symbol_count, game) }

pub inline fn Batch.order(self, game: u16) -> [Symbol] {
  claim result == @calls_of(game) and result.size == padded_size(@symbol_count) and game < @size

  size = padded_size(@symbol_count)
  @calls[game * size..game * size + size]
}

// Calls `play` with all of one team's games, a batch at a time.
pub fn Games.each_batch(self, team: Team, symbol_count: Count, play: fn(Batch)) {
  // Each game is drawn from the stream that its part was given.
  claim before hand_over(batch, _) {
    batch.symbol_count == symbol_count and @has_orders(team, symbol_count, batch.calls, batch.size)
  }

  first = team * streams
  rngs = List.filled_by(streams, k => @rng(first + k))
  counts = List.filled_by(streams, k => @count_in(first + k))
  var source = Shuffler.new(symbol_count, rngs)

  // With thousands of symbols, a full batch would take many megabytes.
  capacity = min(counts.sum(), if symbol_count <= 1024 { max_batch } else { burst })
  stride = padded_size(symbol_count)
  var calls = List.filled(capacity * stride + shuffler.overrun, Symbol(0)), size: Size = 0

  // The first part is the shortest, and its bursts leave each part a few games to shuffle singly.
  bursts = counts[0] / depth
  for done in 0..bursts {
    invariant every place in source.places { place.played == done * depth }

    @add_burst(team, symbol_count, edit source, edit calls, size)
    size += burst
    if size == capacity {
      hand_over(@batch(team, symbol_count, calls, size), play)
      size = 0
    }
  }

  for stream, count in counts {
    invariant every k in stream..streams { source.places[k].played == bursts * depth }

    for played in bursts * depth..count {
      invariant every k in stream..streams {
        source.places[k].played == if k == stream { played } else { bursts * depth }
      }

      @add_game(team, symbol_count, stream, edit source, edit calls, size)
      size += 1
    }
  }

  if size > 0 { hand_over(@batch(team, symbol_count, calls, size), play) }
}

// A claim can't name a closure's calls, so they all go through here.
inline fn hand_over(batch: Batch, play: fn(Batch)) { play(batch) }

// Whether a shuffler began with a team's streams.
spec fn Games.feeds(self, team: Team, symbol_count: Count, source: Shuffler) -> Bool {
  source.symbol_count == symbol_count and source.places.size == streams and every k in 0..streams {
    source.places[k].played >= 0 and identical(source.places[k].start, @start(team * streams + k))
  }
}

// Puts a burst after the first `size` games.
inline fn Games.add_burst(
  self,
  team: Team,
  symbol_count: Count,
  edit source: Shuffler,
  edit calls: [Symbol],
  size: Size,
) {
  proved require @feeds(team, symbol_count, source) and @has_orders(team, symbol_count, calls, size)
  proved require every k in 0..streams {
    source.places[k].played + depth <= @count_in(team * streams + k)
  }

  claim @feeds(team, symbol_count, source) and @has_orders(team, symbol_count, calls, size + burst)
  claim every k in 0..streams {
    source.places[k].played == (old source).places[k].played + depth
  }

  source.next_burst(edit calls[size * padded_size(symbol_count)..])
  prove every game in size..size + burst {
    @has_order(team, symbol_count, game_in(calls, symbol_count, game))
  } by {
    k = (game - size) / depth
    is_a_teams_game(
      self,
      team,
      symbol_count,
      k,
      (old source).places[k],
      (game - size) % depth + 1,
      calls,
      size,
      game - size,
    )
  }
}

// Puts one stream's next game after the first `size` games.
inline fn Games.add_game(
  self,
  team: Team,
  symbol_count: Count,
  stream: Size,
  edit source: Shuffler,
  edit calls: [Symbol],
  size: Size,
) {
  require stream < streams
  proved require @feeds(team, symbol_count, source) and @has_orders(team, symbol_count, calls, size)
  proved require source.places[stream].played < @count_in(team * streams + stream)
  claim @feeds(team, symbol_count, source) and @has_orders(team, symbol_count, calls, size + 1)
  claim every k in 0..streams {
    source.places[k].played == (old source).places[k].played + Int(k == stream)
  }

  source.next_game(stream, edit calls[size * padded_size(symbol_count)..])
  proof earlier_games_stay(self, team, symbol_count, old calls, calls, size)
}

inline fn Games.batch(self, team: Team, symbol_count: Count, calls: [Symbol], size: Size) -> Batch {
  proved require @has_orders(team, symbol_count, calls, size)
  claim result.symbol_count == symbol_count
    and @has_orders(team, symbol_count, result.calls, result.size)

  used = calls[..size * padded_size(symbol_count)]
  prove every game in 0..size {
    calls_each_once(game_in(used, symbol_count, game), symbol_count)
  } by {
    games_are_fair(self, team, symbol_count, game_in(used, symbol_count, game))
  }

  Batch.new(used, symbol_count)
}
