import ./market { Market }

// Returns the numbers on the line of the rules that has this title.
fn row(title: Str) -> List<Int> {
  line = rules.lines().first_where(line => line.starts_with(title)) else panic("no such line")
  line.words().filter_map(word => word.to_int())
}

test "the rules give the prices and the buyers that the markets have" {
  expect row("coins for a kg") == Market.all.map(market => Int(market.price))
  expect row("buyers per player") == Market.all.map(market => Int(market.buyers_per_player))
}
