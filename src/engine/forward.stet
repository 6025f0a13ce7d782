// Plays a short game, from its first call.
part of engine

// Adds calls four at a time, until some shape is complete. Its count of marks
// has three bits, and begins so that its last mark carries out of them.
simd fn play_forward<width>(
  needed_by: [Row],
  absent: [Row],
  head_starts: [Row],
  batch: Batch,
  heat: [Entry],
  to_beat: [u16],
  edit leaders: Leaders<width>,
) {
  require needed_by.size == (batch.symbol_count + 1) * width, head_starts.size == 3 * width
  require heat.size <= heat_size, to_beat.size == heat.size
  claim every at in 0..heat.size { leaders.of(at).is_listed() }
  claim every at, entry in heat {
    game = race(width, needed_by, absent, batch, entry)
    if game.suits(head_starts) { game.ends_as(leaders.of(at), to_beat[at]) }
  }

  for at, entry in heat {
    invariant every done in 0..at { leaders.of(done).is_listed() }
    invariant every done in 0..at {
      earlier = race(width, needed_by, absent, batch, heat[done])
      if earlier.suits(head_starts) { earlier.ends_as(leaders.of(done), to_beat[done]) }
    }

    spec game = race(width, needed_by, absent, batch, entry)
    calls = batch.order(entry.game)
    batch.calls.prefetch((entry.game + 2) * calls.size)
    batch.calls.prefetch((entry.game + 2) * calls.size + 24)
    var ones = [no_bits; width], twos = [no_bits; width], fours = [no_bits; width]
    var not_playing = [no_bits; width], ruled_out = [no_bits; width], length: Size = 0
    load(edit ones, head_starts, 0)
    load(edit twos, head_starts, 1)
    load(edit fours, head_starts, 2)
    load(edit not_playing, absent, entry.sits_out)
    leaders.words[at] = 0
    limit = min(Int(to_beat[at]), calls.size - 3)
    spec before = leaders
    while length < limit {
      invariant length % 4 == 0 and identical(leaders, before)
      invariant if game.suits(head_starts) { game.is_counted(Marks { ones, twos, fours }, length) }

      spec counted = Marks { ones, twos, fours }
      add_calls(
        needed_by,
        calls,
        length,
        not_playing,
        edit ones,
        edit twos,
        edit fours,
        edit ruled_out,
      )
      prove if game.suits(head_starts) {
        not game.is_over(length)
          and game.rules_out(ruled_out, length + 4)
          and (game.is_over(length + 4) or game.is_counted(Marks { ones, twos, fours }, length + 4))
      } by {
        counts_follow(game, length, not_playing, counted, Marks { ones, twos, fours }, ruled_out)
      }

      length += 4
      if has_any_left(ruled_out) {
        leaders.settle(at, needed_by, calls, length, edit ruled_out, proof_only(game))
        break
      }
    }

    prove if game.suits(head_starts) { game.ends_as(leaders.of(at), to_beat[at]) }
  }
}

// Counts the four calls after the first `length`, and rules out each shape whose count doesn't
// carry.
inline fn add_calls<width>(
  needed_by: [Row],
  calls: [Symbol],
  length: Size,
  not_playing: [Row; width],
  edit ones: [Row; width],
  edit twos: [Row; width],
  edit fours: [Row; width],
  edit ruled_out: [Row; width],
) {
  claim length + 4 <= calls.size
  claim counts_four(
    needed_by,
    calls,
    length,
    not_playing,
    Marks { ones: old ones, twos: old twos, fours: old fours },
    Marks { ones, twos, fours },
    ruled_out,
  )

  spec before = Marks { ones, twos, fours }
  for row in 0..width {
    a = needed_by[Int(calls[length]) * width + row]
    b = needed_by[Int(calls[length + 1]) * width + row]
    c = needed_by[Int(calls[length + 2]) * width + row]
    d = needed_by[Int(calls[length + 3]) * width + row]
    add_rows(
      a,
      b,
      c,
      d,
      not_playing[row],
      edit ones[row],
      edit twos[row],
      edit fours[row],
      edit ruled_out[row],
    )
  }

  proof words_are_counted(
    needed_by,
    calls,
    length,
    not_playing,
    before,
    Marks { ones, twos, fours },
    ruled_out,
  )
}

inline fn add_rows(
  a: Row,
  b: Row,
  c: Row,
  d: Row,
  not_playing: Row,
  edit ones: Row,
  edit twos: Row,
  edit fours: Row,
  edit ruled_out: Row,
) {
  claim every k in 0..row_size {
    sum = add_four((old ones)[k], (old twos)[k], (old fours)[k], a[k], b[k], c[k], d[k])
    is_sum(sum, not_playing[k], ones[k], twos[k], fours[k], ruled_out[k])
  }

  for k in 0..row_size {
    sum = add_four(ones[k], twos[k], fours[k], a[k], b[k], c[k], d[k])
    ruled_out[k] = ~sum.eights | not_playing[k]
    (ones[k], twos[k], fours[k]) = (sum.ones, sum.twos, sum.fours)
  }
}

// 64 counts, with a word for each of their bits. Once one has reached eight, its others mean
// nothing.
data Counts { ones: u64, twos: u64, fours: u64, eights: u64 }

inline fn add_four(ones: u64, twos: u64, fours: u64, a: u64, b: u64, c: u64, d: u64) -> Counts {
  (halfway, first_two) = add_bits(ones, a, b)
  (one, second_two) = add_bits(halfway, c, d)
  (two, four) = add_bits(twos, first_two, second_two)
  Counts { ones: one, twos: two, fours: fours | four, eights: fours & four }
}

// Returns the sums and the carries.
inline fn add_bits(count: u64, a: u64, b: u64) -> (u64, u64) {
  partial = count ^ a
  (partial ^ b, (count & a) | (partial & b))
}
