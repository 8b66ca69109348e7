// Every reason for turning a line down, with what its sender is told.

pub table Refusal | reason: Str {
  not_a_command   | "That isn't a command."
  bad_join        | "Write it as: join TABLE NAME"
  bad_name        | "A name is 1 to 12 letters or digits."
  already_seated  | "You already have a seat."
  table_full      | "That table is full."
  name_taken      | "That name is taken."
}
