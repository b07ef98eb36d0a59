// Why the board turned a change down, in the words that the coordinator is shown.
pub table Refusal  | message: Str {
  no_name          | "Enter the family's name."
  already_here     | "That family is already here today."
  had_visit        | "That family has had its visit today."
  too_late         | "The room closes too soon for another visit."
  bus_too_soon     | "That bus leaves too soon for a visit. If it's after midnight, leave it blank."
  not_checked      | "Check the party before seating it."
  table_taken      | "That table is in use."
  table_held       | "That table is held for another party."
  table_unsuitable | "The table must have enough seats and meet the party's needs."
  out_of_time      | "The party has too little time left for a visit."
  time_up          | "A family can't be moved once its time is up."
  last_table       | "The room needs at least one table."
  not_open         | "Open the day first."
  on_board         | "That family is on the day's board. It can be erased once the next day is open."
  time_had         | "That can't be undone now, because minutes that a seated family has had would stop counting."
  out_of_date      | "The board has changed since then, so nothing was done."
}
