// The terms that the claims in game.stet use. None of this is built. It's written from what the
// `rules` command tells players, and apart from the code, so that one slip can't change both.
part of game

// Rounds 0 to 4 are winter's days, 5 to 10 are the markets, and 11 is the end.
spec fn round_of(game: Game) -> Int {
  match game.phase {
    :winter(day) => day
    :summer(market) => 5 + Int(market)
    :over => 11
  }
}

// The measures that the weather brings down the channel in this round.
spec fn supply_of(game: Game) -> Int {
  if game.phase is :winter(day) and day < 4 { game.year.days[day].flow * game.players } else { 0 }
}

spec fn water_drawn(move: Move) -> Int {
  if move is :water(_, depth) { depth } else { 0 }
}

// A pond as a move leaves it, before any night falls.
spec fn pond_after(game: Game, at: Int, player: Player, move: Move) -> Pond {
  match move {
    :water(pond, depth) if pond == at => :water(player, depth)
    :cut(pond, _) if pond == at => :dry
    else => game.yard.ponds.get(at) else :dry
  }
}
