// Why a batch has only its team's games.
part of games

proof fn earlier_games_stay(
  run: Games,
  team: Team,
  count: Count,
  before: [Symbol],
  after: [Symbol],
  size: Int,
) {
  spec end = size * padded_size(count)

  require 0 <= size, end <= before.size, end <= after.size, after[..end] == before[..end]
  require run.has_orders(team, count, before, size)

  claim run.has_orders(team, count, after, size)
}

proof fn is_a_teams_game(
  run: Games,
  team: Team,
  count: Count,
  k: Int,
  place: Place,
  more: Int,
  calls: [Symbol],
  first: Int,
  game: Int,
) {
  require 0 <= k < streams, 1 <= place.played + more <= run.count_in(team * streams + k)
  require identical(place.start, run.start(team * streams + k))
  require 0 <= first, 0 <= game, first * padded_size(count) <= calls.size
  require has_game(calls[first * padded_size(count)..], game, place.order(count, more))
  claim run.has_order(team, count, game_in(calls, count, first + game))
}

proof fn games_are_fair(run: Games, team: Team, count: Count, order: [Symbol]) {
  require run.has_order(team, count, order)
  claim calls_each_once(order, count)

  prove every part in 0..parts {
    every number in 1..=run.count_in(part) {
      calls_each_once(run.order_of(part, number, count), count)
    }
  } by {
    orders_call_each_once(run.start(part), count, number)
  }
}
