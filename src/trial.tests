import ./games { Practice }
import ./helpers { Style, pattern_on, plain_game, plain_orders }
import ./patterns { Standard }

// The plain version makes the swap, and plays every game again.
fn plain_effect(
  layout: Layout,
  deck: [Card],
  pattern: Pattern,
  index: Size,
  swap: Swap,
  run: Games,
) -> Effect {
  var changed = copy deck, effect = Effect {}
  changed[index] = cards.swapped(deck[index], swap)
  for calls in plain_orders(run, layout.symbol_count) {
    was_tied = plain_game(deck, pattern, calls).1.size > 1
    is_tied = plain_game(changed, pattern, calls).1.size > 1
    if was_tied and not is_tied { effect.ties_ended += 1 }
    if is_tied and not was_tied { effect.ties_made += 1 }
  }

  effect
}

fn expect_plain_effects(
  layout: Layout,
  standards: [Standard],
  players: cards.Count,
  count: Size,
  seed: Int,
  keeps_to_layout: Bool = false,
  swap_count: Size = 3,
) {
  wanted = standards.map(standard => pattern_on(layout, standard))
  expect_effects_for(layout, wanted, players, count, seed, keeps_to_layout, swap_count)
}

fn expect_effects_for(
  layout: Layout,
  wanted: [Pattern],
  players: cards.Count,
  count: Size,
  seed: Int,
  keeps_to_layout: Bool = false,
  swap_count: Size = 3,
  max_log_bytes: Size = 1 << 23,
) {
  var practice = Practice.new(seed), rng = practice.rng()
  deck = cards.deal(layout, players, edit rng).cards
  squares = layout.grid.filled_squares()
  suspects = [players - 1, 0].map(index => {
    swaps = List.filled_by(swap_count, _ => {
      square = squares[rng.below(squares.size)]
      (first, choices) = if keeps_to_layout {
        layout.choices(square)
      } else {
        (0, layout.symbol_count)
      }

      Swap { square, symbol: cards.Symbol(first + rng.below(choices)) }
    })

    Suspect { index, swaps }
  })

  run = practice.games(count)
  var lab = Lab.new(max_log_bytes), found = List.filled(2, List<List<Effect>>())
  lab.try_swaps(
    layout,
    deck,
    wanted,
    suspects,
    run,
    edit found,
    (edit all, _, effects) => all.push(effects),
  )
  for at in 0..wanted.size {
    for n, suspect in suspects {
      expect found[n][at] == suspect.swaps.map(
        swap => plain_effect(layout, deck, wanted[at], suspect.index, swap, run)
      )
    }
  }
}

type Players = Int where 2 <= it <= 6

test "a swap's effect is what replaying the games gives" (
  style: Style,
  first: Standard,
  second: Standard,
  players: Players,
  seed: Int,
  keeps_to_layout: Bool,
) {
  expect_plain_effects(style.layout, [first, second], players, 40, seed, keeps_to_layout)
}

test "that holds when a card has more close games than are scored at once" {
  expect_plain_effects(Style.crowded.layout, [:diagonal], 2, 700 * games.parts, 1)
}

test "and when a card's log fills up with games that it won alone" {
  layout = Layout { ..Style.crowded.layout, symbol_count: 40 }
  expect_plain_effects(layout, [:blackout], 6, 200 * games.parts, 1)
}

test "and when the deck needs more than one word" {
  expect_plain_effects(Style.pictures.layout, [:four_corners], 70, 400, 1)
}

test "and for many swaps that keep to their columns, which lets more games be passed over" {
  layout = each(Style.wide, :numbers).layout
  expect_plain_effects(layout, [:line], 3, 100, 1, keeps_to_layout: true, swap_count: 35)
}

test "and when a standing fills its pieces, or just spills over" {
  symbol_count = each(25, 26, 56, 57, 87, 88, 119, 120, 300)
  expect_plain_effects(Layout { ..Style.crowded.layout, symbol_count }, [:line], 3, 100, 1)
}

test "and when more shapes share a square than are taken at a time" {
  layout = Style.crowded.layout
  shapes = List.filled_by(
    14,
    at => patterns.draw(
      layout.grid,
      (y, x) => ((at * 37 + 11) >> (3 * y + x)) & 1 == 1 or y + x == 0,
    ),
  )
  expect_effects_for(layout, [Pattern { name: "many", shapes }], 2, 60, 1, swap_count: 30)
}

test "and when the patterns have to take turns with the logs" {
  layout = Style.pictures.layout
  wanted = [Standard.line, :x, :frame].map(standard => pattern_on(layout, standard))
  expect_effects_for(layout, wanted, 3, 100, 1, max_log_bytes: each(1, 2 * bytes_needed(2, 30)))
}
