// Works out from the picks where each position's symbol came from.
part of shuffler

// A shuffle works down from the last position, and each takes what's then at its pick. That had
// been put there by the nearest position above with the same pick, if any, and so on up.
simd fn trace_sources(
  picks: [Lanes; max_fast_symbols],
  symbol_count: Count,
  edit sources: [Positions; burst],
) {
  require symbol_count <= max_fast_symbols
  proved require leaves_the_rest(picks, symbol_count)
  claim every lane in 0..burst {
    every at in 0..padded_size(symbol_count) {
      position_in(sources[lane], at) == source_of(picks, lane, symbol_count, at)
    }
  }

  for block in 0..symbol_count.ceil_div(16) {
    invariant every lane in 0..burst {
      every at in 0..16 * block {
        position_in(sources[lane], at) == source_of(picks, lane, symbol_count, at)
      }
    }

    var from = [[u8(0); burst]; 16]
    trace_block(picks, symbol_count, block, edit from)
    store_block(edit from, block, edit sources)
  }
}

// Traces 16 positions, with a row for each.
inline fn trace_block(
  picks: [Lanes; max_fast_symbols],
  symbol_count: Count,
  block: Size,
  edit from: [Lanes; 16],
) {
  require symbol_count <= max_fast_symbols, block < max_fast_symbols / 16
  proved require leaves_the_rest(picks, symbol_count)
  claim every row in 0..16 {
    every lane in 0..burst {
      from[row][lane] == source_of(picks, lane, symbol_count, 16 * block + row)
    }
  }

  for row in 0..16 {
    // Each earlier row has been traced through the picks up to this one.
    invariant every done in 0..row {
      is_traced(from[done], picks, symbol_count, 16 * block + done, 16 * block + row)
    }

    pick = picks[16 * block + row]
    for below in 0..16 {
      invariant every done in 0..row {
        is_traced(
          from[done],
          picks,
          symbol_count,
          16 * block + done,
          16 * block + row + Int(done < below),
        )
      }

      if below < row { follow(edit from[below], pick, u8(16 * block + row)) }
    }

    copy_lanes(edit from[row], pick)
  }

  for above in 16 * block + 16..symbol_count {
    for row in 0..16 {
      invariant every each in 0..16 {
        is_traced(from[each], picks, symbol_count, 16 * block + each, above + Int(each < row))
      }

      follow(edit from[row], picks[above], u8(above))
    }
  }
}

inline fn store_block(edit from: [Lanes; 16], block: Size, edit sources: [Positions; burst]) {
  require block < max_fast_symbols / 16
  claim every lane in 0..burst {
    every at in 0..16 * block + 16 {
      position_in(sources[lane], at)
        == if at < 16 * block {
          position_in((old sources)[lane], at)
        } else {
          (old from)[at - 16 * block][lane]
        }
    }
  }

  turn_squares(edit from)
  for row in 0..16 {
    for square in 0..4 {
      invariant every lane in 0..burst {
        every at in 0..16 * block + 16 {
          position_in(sources[lane], at)
            == if at < 16 * block or lane % 16 >= row + Int(lane / 16 < square) {
              position_in((old sources)[lane], at)
            } else {
              (old from)[at - 16 * block][lane]
            }
        }
      }

      store_square(from[row], square, block, edit sources[16 * square + row])
    }
  }
}

inline fn store_square(from: Lanes, square: Size, block: Size, edit positions: Positions) {
  require square < 4, block < max_fast_symbols / 16
  claim every at in 0..16 * block + 16 {
    position_in(positions, at)
      == if at < 16 * block {
        position_in(old positions, at)
      } else {
        from[16 * square + at - 16 * block]
      }
  }

  for k in 0..16 {
    positions[block / 4][block % 4 * 16 + k] = from[16 * square + k]
  }
}

inline fn copy_lanes(edit to: Lanes, from: Lanes) {
  claim to == from

  for k in 0..burst { to[k] = from[k] }
}

inline fn follow(edit from: Lanes, pick: Lanes, position: u8) {
  claim every k in 0..burst {
    from[k] == if (old from)[k] == pick[k] { position } else { (old from)[k] }
  }

  for k in 0..burst {
    from[k] = if from[k] == pick[k] { position } else { from[k] }
  }
}

// Four rounds of interleaving turn each square of 16 by 16 bytes on its side.
inline fn turn_squares(edit rows: [Lanes; 16]) {
  claim every row in 0..16 {
    every k in 0..burst { rows[row][k] == (old rows)[k % 16][k / 16 * 16 + row] }
  }

  for round in 0..4 {
    invariant is_interleaved(rows, old rows, round)

    spec before = rows
    interleave(edit rows)
    proof one_more_round(old rows, before, rows, round)
  }
}

inline fn interleave(edit rows: [Lanes; 16]) {
  claim every row in 0..16 {
    every k in 0..burst { rows[row][k] == woven(old rows, row, k) }
  }

  var mixed = [[u8(0); burst]; 16]
  for row in 0..16 {
    invariant every done in 0..row {
      every k in 0..burst { mixed[done][k] == woven(rows, done, k) }
    }

    for k in 0..burst {
      at = k / 16 * 16 + row % 2 * 8 + k % 16 / 2
      mixed[row][k] = if k % 2 == 0 { rows[row / 2][at] } else { rows[row / 2 + 8][at] }
    }
  }

  for row in 0..16 { copy_lanes(edit rows[row], mixed[row]) }
}
