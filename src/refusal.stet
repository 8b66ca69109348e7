// Every reason for turning a line down, with what its sender is told.

pub table Refusal    | reason: Str {
  not_a_command      | "That isn't a command. For a list, type: help"
  bad_join           | "Write it as: join TABLE NAME"
  bad_name           | "A name is 1 to 12 letters or digits."
  already_seated     | "You already have a seat."
  table_full         | "That table is full."
  name_taken         | "That name is taken, or begins with the same three letters as another."
  no_such_pond       | "There is no such pond."
  pond_in_use        | "That pond is in use."
  not_enough_water   | "The channel hasn't that much water left."
  wall_finished      | "That wall is as high as it goes."
  no_ice             | "That pond has no ice."
  not_your_ice       | "That ice isn't yours."
  no_such_column     | "There is no such column."
  straw_full         | "That column holds no more straw."
  no_block           | "You have no block in that column."
  block_covered      | "Your block has another on top of it."
  wrong_column_count | "Name one column for each block, or one for all of them."
  no_game            | "No game is under way."
  not_your_turn      | "It isn't your turn."
  moved_on           | "The game has moved on while you were away."
  nothing_to_undo    | "You have no move that can be taken back."
  not_summer         | "Nobody buys ice in winter."
  not_winter         | "That is winter work. In summer you can sell or pass."
  bad_water          | "Write it as: water POND DEPTH, as in: water 1 3"
  bad_wall           | "Write it as: wall POND, as in: wall 1"
  bad_cut            | "Write it as: cut POND COLUMN..., as in: cut 1 b c c"
  bad_straw          | "Write it as: straw COLUMN, as in: straw c"
  bad_sell           | "Write it as: sell COLUMN, as in: sell c"
  bad_depth          | "A pond is 1 to 4 deep."
  not_seated         | "Take a seat first: join TABLE NAME"
  game_under_way     | "That table's game has begun."
  too_few_players    | "A game needs at least two players. To add one, type: invite NAME easy"
  bad_invite         | "Write it as: invite NAME easy, or: invite NAME hard"
  bad_dismiss        | "Write it as: dismiss NAME"
  no_such_computer   | "No computer player has that name."
  bad_resume         | "Write it as: resume TABLE KEY"
  wrong_key          | "No seat at that table has that key."
}
