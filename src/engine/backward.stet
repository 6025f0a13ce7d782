// Plays a long game, from its last call.
part of engine

// Takes calls back four at a time, until that rules out every card. A game that can't match the
// calls to beat is left with no winners.
simd fn play_backward<width>(
  needed_by: [Row],
  absent: [Row],
  batch: Batch,
  heat: [Entry],
  to_beat: [u16],
  edit leaders: Leaders<width>,
) {
  require needed_by.size == (batch.symbol_count + 1) * width
  require heat.size <= heat_size, to_beat.size == heat.size
  claim every at in 0..heat.size { leaders.of(at).is_listed() }
  claim every at, entry in heat {
    race(width, needed_by, absent, batch, entry).ends_as(leaders.of(at), to_beat[at])
  }

  for at, entry in heat {
    invariant every done in 0..at { leaders.of(done).is_listed() }
    invariant every done in 0..at {
      race(width, needed_by, absent, batch, heat[done]).ends_as(leaders.of(done), to_beat[done])
    }

    spec game = race(width, needed_by, absent, batch, entry)
    calls = batch.order(entry.game)

    // The game after next will probably need its last two cache lines.
    batch.calls.prefetch((entry.game + 3) * calls.size - 1)
    batch.calls.prefetch((entry.game + 3) * calls.size - 33)
    var ruled_out = [no_bits; width], sooner = [no_bits; width], length = calls.size
    load(edit sooner, absent, entry.sits_out)
    loop {
      invariant length <= calls.size and game.rules_out(sooner, length)
      invariant length == calls.size or game.is_over(length)

      assign(edit ruled_out, sooner)
      if length < 4 { panic("a shape needs some call") }
      for k in 0..4 {
        invariant every bit in 0..width * row_bits {
          bit_of(sooner, bit)
            == (bit_of(ruled_out, bit)
              or any turn in length - 4..length - 4 + k { game.needs(turn, bit) })
        }

        take_back(edit sooner, needed_by, calls[length - 4 + k])
      }

      prove game.rules_out(sooner, length - 4)
      if not has_any_left(sooner) { break }
      length -= 4
    }

    if length - 3 > to_beat[at] {
      leaders.words[at] = 0
    } else {
      leaders.settle(at, needed_by, calls, length, edit ruled_out, proof_only(game))
    }
  }
}
