// Writes a burst's games from their sources.
part of shuffler

inline fn rearrange_all(
  edit orders: [List<Symbol>],
  sources: [Positions; burst],
  count: Count,
  edit calls: [Symbol],
  places: ProofOnly<List<Place>>,
) {
  require count <= max_fast_symbols, orders.size == streams
  proved require places.size == streams and every k, place in places {
    gives_games(sources, k, place, count)
      and orders[k].size == max_fast_symbols
      and orders[k][..padded_size(count)] == place.order(count, 0)
  }

  claim every k, place in places {
    orders[k].size == max_fast_symbols
      and orders[k][..padded_size(count)] == place.order(count, depth)
  }

  claim every game in 0..burst {
    has_game(calls, game, places[game / depth].order(count, game % depth + 1))
  }

  size = padded_size(count)
  for stream in 0..streams {
    invariant every game in 0..stream * depth {
      has_game(calls, game, places[game / depth].order(count, game % depth + 1))
    }

    first = stream * depth
    rearrange(
      edit orders[stream],
      sources,
      stream,
      count,
      edit calls[first * size..],
      proof_only(places[stream]),
    )
  }
}

// Applies one stream's shuffles to its order, and writes the result of each.
simd fn rearrange(
  edit order: [Symbol],
  sources: [Positions; burst],
  stream: Size,
  count: Count,
  edit calls: [Symbol],
  place: ProofOnly<Place>,
) {
  require order.size == max_fast_symbols, stream < streams, count <= max_fast_symbols
  require calls.size >= (depth - 1) * padded_size(count) + overrun
  proved require gives_games(sources, stream, place, count)
    and order[..padded_size(count)] == place.order(count, 0)
  claim order[..padded_size(count)] == place.order(count, depth)
  claim every game in 0..depth { has_game(calls, game, place.order(count, game + 1)) }

  size = padded_size(count)
  var low = [u8(0); 64], high = [u8(0); 64]
  for k in 0..64 { low[k] = u8(order[k]) }
  for k in 0..64 { high[k] = u8(order[64 + k]) }
  for game in 0..depth {
    // The two vectors have the last game's order.
    invariant holds_order(low, high, place.order(count, game))
    invariant every done in 0..game { has_game(calls, done, place.order(count, done + 1)) }

    move_symbols(
      sources[game * streams + stream],
      edit low,
      edit high,
      proof_only(place.order(count, game)),
      proof_only(place.order(count, game + 1)),
    )
    write_game(low, high, size, edit calls[game * size..], proof_only(place.order(count, game + 1)))
  }

  write_game(low, high, max_fast_symbols, edit order, proof_only(place.order(count, depth)))
}

inline fn move_symbols(
  from: Positions,
  edit low: [u8; 64],
  edit high: [u8; 64],
  order: ProofOnly<List<Symbol>>,
  next: ProofOnly<List<Symbol>>,
) {
  proved require holds_order(low, high, order) and leads_from(from, order, next)
  claim holds_order(low, high, next)

  var next_low = [u8(0); 64], next_high = [u8(0); 64]
  for k in 0..64 { next_low[k] = look_up(low, high, from[0][k]) }
  for k in 0..64 { next_high[k] = look_up(low, high, from[1][k]) }

  for k in 0..64 { (low[k], high[k]) = (next_low[k], next_high[k]) }
}

// Writes one vector of calls, or two if that isn't enough.
inline fn write_game(
  low: [u8; 64],
  high: [u8; 64],
  size: Size,
  edit calls: [Symbol],
  order: ProofOnly<List<Symbol>>,
) {
  proved require holds_order(low, high, order) and order.size <= size
  claim has_game(calls, 0, order)

  edit out = calls[..128]
  for k in 0..64 { out[k] = low[k] }
  if size > 64 {
    for k in 0..64 { out[64 + k] = high[k] }
  }
}

inline fn look_up(low: [u8; 64], high: [u8; 64], at: u8) -> u8 {
  claim at >= 128 or result == if at < 64 { low[at] } else { high[at - 64] }

  if at < 64 { low[at & 63] } else { high[at & 63] }
}
