import ./helpers { plain_orders }

fn orders(games: Games) -> List<List<Symbol>> {
  var all = List<List<Symbol>>()
  for team in 0..teams {
    games.each_batch(team, 30, batch => {
      for game in 0..batch.size { all.push(copy batch.order(u16(game))[..30]) }
    })
  }

  all
}

test "a run has exactly the games that were asked for" (count: u8) {
  expect orders(held_out(1, count)).size == count
}

test "no game is played twice, in practice or held out" (seed: Int) {
  var practice = Practice.new(seed)
  all = orders(practice.games(40)) + orders(practice.games(40)) + orders(held_out(seed, 40))
  expect Set.of(all).size == 120
}

test "the batches have the games that each part would shuffle by itself" {
  run = held_out(1, each(0, 1, 31, 255, 256, 257, 2047, 2048, 2049, 2303))
  expect orders(run).sorted() == plain_orders(run, 30).sorted()
}
