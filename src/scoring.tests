import ./helpers { Style, pattern_on }
import ./standings { piece_count }

test "scores add up past what half of a lane can hold" {
  layout = Style.wide.layout
  var scorer = Scorer.new(pattern_on(layout, :row), layout.grid.size())
  swaps = [Swap { square: 2, symbol: 11 }, Swap { square: 0, symbol: 2 }]
  scorer.add(Arrivals.new([0, 5, 10, 1, 6, 12], swaps))

  // In every game, 0 and 5 were called and then 11, and one other card won.
  expect piece_count(layout.symbol_count) == 1
  standing: u32 = 1 << 30 | 11 << 26 | 1 << 5 | 1 << 0
  var scratch = Scratch.new(layout.symbol_count), scores = Scores.new()
  scratch.block.read([[standing; block_size]])
  scores.reset(scorer)
  for _ in 0..300 { scorer.score(0, edit scratch, edit scores) }

  var effects = [Effect {}; 2]
  scorer.add_effects(0, scores, edit effects)
  expect effects == [Effect { ties_made: 300 * block_size }, Effect {}]
}
