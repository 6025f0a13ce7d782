fn orders(games: Games) -> List<List<Symbol>> {
  var all = List<List<Symbol>>()
  for part in 0..parts { games.each_order(part, 30, calls => all.push(copy calls)) }
  all
}

test "a run has exactly the games that were asked for" (count: u8) {
  expect orders(held_out(1, count)).size == count
}

test "no game is played twice, in practice or held out" (seed: Int) {
  var practice = Practice.new(seed)
  all = orders(practice.games(40)) + orders(practice.games(40)) + orders(held_out(seed, 40))
  expect Set.of(all).size == 120
}
