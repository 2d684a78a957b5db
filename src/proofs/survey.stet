part of survey

spec fn Summary.is_won_by_one_of(self, players: Int) -> Bool {
  @status is :won(winner) and winner < players
}

// The first few players' wins add up to the games that any of them won.
proof fn wins_add_up(games: [Summary], wins: [Size]) {
  decreases wins.size
  require wins.size <= 1 << 56
  require every player, won in wins { won == games.count(game => game.status == :won(player)) }
  claim wins.sum() == games.count(game => game.is_won_by_one_of(wins.size))

  if wins.size > 0 { wins_add_up(games, wins[..wins.size - 1]) }
}

proof fn endings_add_up(games: [Summary], players: Int) {
  require every game in games {
    game.is_won_by_one_of(players) or game.status is :stalled(_) | :unfinished(_)
  }

  claim games.count(game => game.is_won_by_one_of(players))
      + games.count(game => game.status is :stalled(_))
      + games.count(game => game.status is :unfinished(_))
    == games.size
}
