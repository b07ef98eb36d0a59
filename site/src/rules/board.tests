// Opening and closing a day. The board's other jobs each have a file of tests, named for the job.
import ./board_fixtures { history_of, next_saturday, nine, open_board, welcome }
import ./day_fixtures { no_waiting }

test "a day can't be opened over another, closed twice, or left with no table" {
  var room = open_board(policy: no_waiting)
  welcome(edit room, "Ames")
  expect room.apply(:open_day(next_saturday, nine, 16 * 60)) fails Refusal.out_of_date
  expect room.apply(:remove_last_table) fails Refusal.last_table
  room.apply(:close_day)
  expect room.apply(:close_day) fails Refusal.not_open
  expect history_of(room, "Ames").owed == 60
}
