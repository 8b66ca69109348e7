// Puts a game's events and prompts into words. `names` has a name for each player.
import ./command { Name }
import ./game { Batch, Event, Game }
import ./labels
import ./weather { winter_days }

// `game` is as it stands after the move that caused the event.
pub fn describe(event: Event, game: Game, names: [Name]) -> Text {
  match event {
    :filled(player, pond, depth) => {
      "{names[player]} fills pond {labels.of_pond(pond)} to depth {depth}."
    }
    :raised(player, pond, height) => {
      "{names[player]} raises the wall over pond {labels.of_pond(pond)} to height {height}."
    }
    :stacked(player, pond, columns) => {
      "{names[player]} cuts pond {labels.of_pond(pond)}, and stacks it on {listed(columns)}."
    }
    :packed(player, column) => "{names[player]} packs column {labels.of_column(column)} with straw."
    :sold(player, column, kg, coins) => {
      "{names[player]} sells {kg} kg from column {labels.of_column(column)} for {coins} coins."
    }
    :passed(player) => "{names[player]} passes."
    :night(frost, batches) => {
      outcomes = batches.map(batch => "\n  {describe_batch(batch, names)}").join("")
      "\n== Night falls, and the frost is a {frost}.{outcomes}"
    }
    :morning(day, supply, sky) => {
      tonight = sky else return "== Day {day + 1}, the last of winter. The channel is dry."
      title = "Day {day + 1} of {winter_days}"
      "== {title}. The channel brings {supply} measures, and tonight will be {tonight.name}."
    }
    :market_opened(market, buyers) => {
      "\n== {market.title}. {buyers} buyers come to the dome, and offer {market.price} a kg."
    }
    :melted(heat, kg, blocks_gone) => {
      gone = blocks_gone.with_noun("block is", "blocks are")
      "\n== Two weeks pass at heat {heat}. The pit loses {kg} kg, and {gone} gone."
    }
    :ended => "\n{describe_ending(game, names)}"
  }
}

fn listed(columns: [Size]) -> Text {
  columns.map(column => "{labels.of_column(column)}").join(", ")
}

fn describe_batch(batch: Batch, names: [Name]) -> Text {
  pond = "{names[batch.owner]}'s pond {labels.of_pond(batch.pond)}"
  if not batch.has_frozen { return "{pond} fails to freeze, and drains away." }
  "{pond} freezes: {batch.depth.with_noun("block", "blocks")} to cut."
}

pub fn describe_ending(game: Game, names: [Name]) -> Text {
  unsold = game.pit.block_count().with_noun("block", "blocks")
  var text = "== The game is over, with {unsold} unsold.\n"
  ranking = List.filled_by(names.size, player => player).sorted_by(player => -game.coins[player])
  for player in ranking { text.add("  {names[player]}: {game.coins[player]} coins\n") }

  winners = game.leaders().map(player => names[player][..])
  text + winners.join(" and ") + if winners.size == 1 { " wins." } else { " share the win." }
}

// Tells the player who has the turn what they can do.
pub fn prompt(game: Game, names: [Name]) -> Text {
  choices: Text = if game.phase is :summer(_) {
    "sell COLUMN ({listed(game.pit.uncovered(game.turn))})"
  } else if game.forecast() is none {
    "cut POND COLUMN... | straw COLUMN"
  } else {
    "water POND DEPTH | wall POND | cut POND COLUMN... | straw COLUMN"
  }

  "Your turn, {names[game.turn]}.\n  {choices} | pass"
}
