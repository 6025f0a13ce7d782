import ./helpers { picture, symbols_called }

test "a lettered number is found with or without its own letter" {
  all = numbers(75, true)
  expect ["B1", "b15", "I16", "16", "N45", "G46", "O75"].map(typed => symbols_called(all, typed))
    == [[0], [14], [15], [15], [44], [45], [74]]
  expect symbols_called(all, each("B16", "76", "0", "")) fails Unknown { .. }
}

test "a picture is found by its name or by itself" {
  all = [picture("🍦", "Ice cream"), picture("☀\u{fe0f}", "sun")]
  expect symbols_called(all, each("ice  CREAM ", "🍦")) == [0]
  expect symbols_called(all, each("sun", "☀", "☀\u{fe0f}")) == [1]
}

test "labels that could be confused are refused" {
  expect refuse_clashes(
    [picture("🍎", "apple"), picture("🍏", "Apple")],
    each(Rules.all),
  ) fails Clash { position: 1 }
  expect refuse_clashes(
    [picture("🍎", "apple"), picture("🍎", "fruit")],
    each(Rules.all),
  ) fails Clash { position: 1 }
}
