// The numbers that the rules know the players by.

pub const min_players = 2
pub const max_players = 4

pub type PlayerCount = Int where min_players <= it <= max_players

// A player's place at the table, counted from 0.
pub type Player = Int where 0 <= it < max_players
