// Draws a game as plain text, at most 80 columns wide. `names` has a name for each player.
import ./command { Name }
import ./game { Game }
import ./labels
import ./market { Market }
import ./pit { Pit }
import ./weather { Sky, die_sides, winter_days }
import ./yard { Pond, Yard, freezing_odds, max_depth, max_wall_height, ponds_per_wall }

const cell_width = 7

pub fn draw(game: Game, names: [Name]) -> Text {
  lines = match game.phase {
    :winter(day) => draw_winter(game, names, day)
    :summer(market) => draw_summer(game, names, market)
    :over => return "The game is over."
  }

  lines.map(line => line.trim_end()).join("\n")
}

fn draw_winter(game: Game, names: [Name], day: Int) -> List<Text> {
  weather: Text = if game.forecast() is some(sky) {
    "Channel: {game.yard.left} of {game.yard.supplied} measures left. Tonight: {sky.name}."
  } else {
    "Ice that isn't cut today is lost."
  }

  var lines: List<Text> = ["Day {day + 1} of {winter_days}. {weather}"]
  lines.append(draw_yard(game.yard, names, game.forecast()))
  lines.append(draw_pit(game.pit, names))
  lines.push("Workers: {by_player(names, game.workers)}")
  lines
}

fn draw_summer(game: Game, names: [Name], market: Market) -> List<Text> {
  buyers = game.buyers.with_noun("buyer", "buyers")
  outlook: Text = if game.heat_ahead() is some(heat) {
    later = Market.all[Int(market) + 1..].map(each => "{each.price}").join(", ")
    "Heat ahead: {heat}. Prices to come: {later}."
  } else {
    "This is the last market."
  }

  var lines: List<Text> = ["{market.title}: {buyers} at {market.price} a kg. {outlook}"]
  lines.append(draw_pit(game.pit, names))
  lines.push("Workers: {by_player(names, game.workers)}")
  lines.push("Coins: {by_player(names, game.coins)}")
  lines
}

fn by_player(names: [Name], amounts: [Size]) -> Text {
  List
    .filled_by(names.size, player => "{labels.of_owner(names[player])} {amounts[player]}")
    .join(", ")
}

// Each line has a wall, its two ponds, and the odds for each depth behind that wall.
fn draw_yard(yard: Yard, names: [Name], forecast: Sky?) -> List<Text> {
  odds_title = if forecast is none { "" } else { "Freezes (in {die_sides}) at depth 1 2 3 4" }
  var lines: List<Text> = ["  Wall  {"Ponds".pad_end(38)}{odds_title}"]
  for wall, height in yard.walls {
    var line = "  [{"#".repeat(height).pad_end(max_wall_height, '.')}]  "
    for pond in wall * ponds_per_wall..(wall + 1) * ponds_per_wall {
      line.add("{labels.of_pond(pond)}: {draw_pond(yard.ponds[pond], names)}".pad_end(19))
    }

    if forecast is some(sky) {
      odds = List.filled_by(max_depth, at => "{freezing_odds(at + 1, height, sky)}").join(" ")
      line.add(odds.pad_start(odds_title.size))
    }

    lines.push(line)
  }

  lines
}

fn draw_pond(pond: Pond, names: [Name]) -> Text {
  match pond {
    :dry => "dry"
    :water(owner, depth) => "{labels.of_owner(names[owner])} water {"~".repeat(depth)}"
    :ice(owner, depth) => "{labels.of_owner(names[owner])} ICE x{depth}"
  }
}

// Each block shows its owner and its weight, and each * under a column is a bale of straw.
fn draw_pit(pit: Pit, names: [Name]) -> List<Text> {
  height = pit.stacks.map(stack => stack.blocks.size).max() else panic("a pit has columns")
  var lines: List<Text> = [""]
  for level in reverse 0..max(height, 1) {
    cells = pit.stacks.map(stack => {
      block = stack.blocks.get(level) else return " ".repeat(cell_width)
      "[{labels.of_owner(names[block.owner]).pad_end(labels.tag_size)}{block.kg.zero_pad(2)}]"
    })

    lines.push("  |{cells.join("")}|")
  }

  lines.push("  +{"-".repeat(cell_width * pit.stacks.size)}+")
  footings = List.filled_by(pit.stacks.size, column => {
    "   {labels.of_column(column)}{"*".repeat(pit.stacks[column].straw)}".pad_end(cell_width)
  })

  lines.push("   {footings.join("")}")
  lines
}
