// Where the ice is made: the channel, the ponds, and the walls that shade them.
// Each wall stands over two ponds, and shades both, whoever built it and whoever uses them.
import ./players { Player, PlayerCount }
import ./refusal { Refusal }
import ./weather { Frost, Sky, die_sides }

pub const max_depth = 4
pub const max_wall_height = 2
const cold_per_height = 2
pub const ponds_per_wall = 2

// A pond's depth is both the measures of water that fill it and the blocks that it yields.
pub type Depth = Int where 1 <= it <= max_depth
pub type Height = Int where 0 <= it <= max_wall_height

pub type Pond = dry | water(owner: Player, depth: Depth) | ice(owner: Player, depth: Depth)

pub type Yard {
  pub readonly ponds: List<Pond>,
  pub readonly walls: List<Height>,
  pub readonly supplied: Size = 0,  // the measures that the channel supplied today
  pub readonly left: Size = 0,      // those that nobody has drawn yet
}
  claim @ponds.size == @walls.size * ponds_per_wall
  // The ponds never hold more water than the channel supplied.
  claim @ponds.sum(pond => water_in(pond)) + @left == @supplied

spec fn water_in(pond: Pond) -> Int {
  if pond is :water(_, depth) { depth } else { 0 }
}

pub fn Yard.new(players: PlayerCount, supply: Size) -> Yard {
  claim result.supplied == supply and result.ponds.all(pond => pond is :dry)
  claim result.walls.size == players and result.walls.all(height => height == 0)

  Yard {
    ponds: List.filled(players * ponds_per_wall, Pond.dry),
    walls: List.filled(players, Height(0)),
    supplied: supply,
    left: supply,
  }
}

pub fn Yard.shade(self, pond: Size) -> Height { @walls[pond / ponds_per_wall] }

// Draws water from the channel into a dry pond, which is the player's until it's dry again.
pub fn Yard.fill(edit self, player: Player, pond: Size, depth: Depth) {
  claim succeeds == (pond < @ponds.size and old @ponds[pond] is :dry and depth <= old @left)
  claim if succeeds {
    @ponds == (old @ponds).with_item_at(pond, :water(player, depth))
  }

  claim @supplied == old @supplied and @walls == old @walls
  claim if fails { self == old self }

  if pond >= @ponds.size { fail Refusal.no_such_pond }
  if @ponds[pond] is not :dry { fail Refusal.pond_in_use }
  if depth > @left { fail Refusal.not_enough_water }
  @left -= depth
  @ponds[pond] = :water(player, depth)
}

// Raises the wall that shades a pond.
pub fn Yard.raise_wall(edit self, pond: Size) {
  claim succeeds == (pond < @ponds.size and old @walls[pond / 2] < 2)
  claim if succeeds {
    @walls == (old @walls).with_item_at(pond / 2, old @walls[pond / 2] + 1)
  }

  claim @ponds == old @ponds and @supplied == old @supplied
  claim if fails { self == old self }

  if pond >= @ponds.size { fail Refusal.no_such_pond }
  if @shade(pond) == max_wall_height { fail Refusal.wall_finished }
  @walls[pond / ponds_per_wall] += 1
}

// Returns how many blocks a player can cut from a pond, or fails if it doesn't hold their ice.
pub fn Yard.blocks_to_cut(self, player: Player, pond: Size) -> Depth {
  claim succeeds == (pond < @ponds.size and @ponds[pond] is :ice(owner, _) and owner == player)
  claim if succeeds { pond < @ponds.size and @ponds[pond] == :ice(player, result) }

  if pond >= @ponds.size { fail Refusal.no_such_pond }
  :ice(owner, depth) = @ponds[pond] else fail Refusal.no_ice
  if owner != player { fail Refusal.not_your_ice }
  depth
}

pub fn Yard.clear_ice(edit self, pond: Size) {
  require pond < @ponds.size and @ponds[pond] is :ice(_, _)
  claim @ponds == (old @ponds).with_item_at(pond, :dry)
  claim @walls == old @walls and @supplied == old @supplied and @left == old @left

  @ponds[pond] = :dry
}

pub fn freezes(depth: Depth, shade: Height, sky: Sky, frost: Frost) -> Bool {
  frost + sky.cold + cold_per_height * shade >= 2 * depth
}

// Returns how many sides of the die would freeze a pond.
pub fn freezing_odds(depth: Depth, shade: Height, sky: Sky) -> Int {
  claim result
    == [1, 2, 3, 4, 5, 6].count(frost => overnight(:water(0, depth), shade, sky, frost) is not :dry)

  var sides = 0
  for frost in 1..=die_sides {
    if freezes(depth, shade, sky, frost) { sides += 1 }
  }

  sides
}

// Water either freezes overnight or drains away, and so does what's left in the channel.
// `supply` is what the channel brings in the morning.
pub fn Yard.pass_night(edit self, sky: Sky, frost: Frost, supply: Size) {
  claim @supplied == supply and @left == supply
  claim @walls == old @walls

  // Ice only comes from water, measure for measure, and stays its owner's.
  claim every at, pond in @ponds {
    match (old @ponds)[at] {
      :water(owner, depth) => pond == :ice(owner, depth) or pond == :dry
      else => pond == (old @ponds)[at]
    }
  }

  claim every at, pond in @ponds {
    pond == overnight((old @ponds)[at], @walls[at / 2], sky, frost)
  }

  @ponds = List.filled_by(@ponds.size, at => after_night(@ponds[at], @shade(at), sky, frost))
  @supplied = supply
  @left = supply
}

fn after_night(pond: Pond, shade: Height, sky: Sky, frost: Frost) -> Pond {
  :water(owner, depth) = pond else return pond
  if freezes(depth, shade, sky, frost) { :ice(owner, depth) } else { :dry }
}

// What the night makes of a pond, in the numbers that the `rules` command gives.
pub spec fn overnight(pond: Pond, wall_height: Int, sky: Sky, frost: Int) -> Pond {
  :water(owner, depth) = pond else return pond
  cold = match sky {
    :cloudy => 0
    :hazy => 1
    :clear => 2
  }

  if frost + cold + 2 * wall_height >= 2 * depth { :ice(owner, depth) } else { :dry }
}
