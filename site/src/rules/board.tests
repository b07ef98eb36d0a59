import ./fixtures { history_of, no_waiting, one }
import ./history { History }
import ./table { Table }

const saturday = Date { year: 2027, month: 1, day: 9 }
const next_saturday = Date { year: 2027, month: 1, day: 16 }

fn open_board() -> Board {
  var board = Board(saturday, no_waiting, [Table(4)])
  board.apply(:open_day(saturday, one, 16 * 60))
  board
}

fn Board.welcome(edit self, name: Str) {
  @apply(:arrive(Details { name, size: 2, journey: 45 }))
  @apply(:check(@day.waiting[@day.waiting.size - 1].ticket))
}

fn Board.follow_advice(edit self, at: Minute) {
  @advance(at)
  while advice.steps(@day).first() is some(step) { @apply(change_for(step)) }
}

// The Ames family is shortened at 13:35 for the Bell family.
fn board_after_a_shortening() -> Board {
  var board = open_board()
  board.welcome("Ames")
  board.welcome("Bell")
  for minute in [one, one + 30, one + 35] { board.follow_advice(minute) }
  board
}

test "each decision is recorded, with its reason" {
  lines = board_after_a_shortening().record.filter(entry => entry.family == "Ames")
  expect lines.map(entry => "{clock.time(entry.at)} {entry.text}") == [
    "13:00 Ticket 1. Arrived: 2 people, 45 min journey.",
    "13:00 Ticket 1. Checked, and waiting for a table.",
    "13:00 Ticket 1. Seated at table 1, guaranteed until 13:30.",
    "13:30 Ticket 1. Asked to finish at 13:35, so that ticket 2 can have table 1. As things stand, ticket 2 would wait 1 h, and so can't wait. No other visit could make room.",
    "13:35 Ticket 1. Shortened, after 35 min. 25 min carried forward.",
  ]
}

test "lost minutes and protection reach the next visit, however the name is typed" {
  var board = board_after_a_shortening()
  board.apply(:close_day)
  board.apply(:open_day(next_saturday, one, 16 * 60))
  board.welcome(" AMES ")
  board.follow_advice(one)
  seated = board.day.visits()[0]
  expect seated.party.history == History { owed: 25, times_shortened: 1, was_shortened_last: true }
  expect (seated.guarantee_ends(), seated.full_end()) == (one + 55, one + 85)
}

test "correcting a misspelled name finds the family's history" {
  var board = board_after_a_shortening()
  board.apply(:close_day)
  board.apply(:open_day(next_saturday, one, 16 * 60))
  board.welcome("Amse")
  board.welcome("Bell")
  board.apply(:amend(1, Details { name: "Ames", size: 2 }))
  expect board.day.waiting[0].history.owed == 25
  expect board.apply(:amend(1, Details { name: "bell", size: 2 })) fails Refusal.already_here
}

test "closing the day settles with everyone who is still there" {
  var board = open_board()
  board.welcome("Ames")
  board.welcome("Bell")
  board.follow_advice(one)
  board.advance(one + 20)
  board.apply(:close_day)
  expect ["Ames", "Bell"].map(name => history_of(board, name).owed) == [40, 60]
  expect board.welcome("Cole") fails Refusal.not_open
}

test "a seating that the board didn't advise is recorded as the coordinator's choice" {
  var board = open_board()
  board.welcome("Ames")
  board.welcome("Bell")
  board.apply(:seat(Place { ticket: 2, table: 0 }))
  expect board.record.last()?.text
    == "Ticket 2. Seated at table 1 by the coordinator's own choice, guaranteed until 13:30."
}

test "erasing a family leaves no trace of its name" {
  var board = board_after_a_shortening()
  expect board.apply(:forget("Ames")) fails Refusal.on_board
  board.apply(:close_day)
  board.apply(:open_day(next_saturday, one, 16 * 60))
  board.apply(:forget("Ames"))
  saved = json.encode(board).lower_ascii()
  expect saved.contains("bell") and not saved.contains("ames")
}

test "the record keeps its latest lines" {
  var board = open_board()
  for _ in 0..lines_kept { board.apply(:refit_table(0, 4, [])) }
  expect board.record.size == lines_kept and board.record[0].text == "Table 1 now has 4 seats."
}

test "a change between visiting days is recorded when it was made" {
  var board = open_board()
  board.apply(:close_day)
  board.catch_up(next_saturday, 9 * 60)
  board.apply(:add_table)
  expect board.record.last()
    == Entry { date: next_saturday, at: 9 * 60, topic: :room, family: "", text: "Table 2 added." }
}

test "a family's latest eight visits are kept" {
  var board = open_board()
  for minutes in 1..=9 {
    board.welcome("Ames")
    board.follow_advice(board.day.now)
    board.advance(board.day.now + minutes)
    board.apply(:finish(1, :own_choice))
    board.apply(:close_day)
    board.apply(:open_day(saturday, one, 16 * 60))
  }

  expect board.register.families.get("ames")?.visits.map(visit => visit.minutes)
    == [2, 3, 4, 5, 6, 7, 8, 9]
}

test "a family isn't left saying goodbye for nobody after a mistyped closing time" {
  var board = open_board()
  board.welcome("Ames")
  board.welcome("Bell")
  for minute in [one, one + 30] { board.follow_advice(minute) }
  board.apply(:set_policy(Policy { closes: 4 * 60 }))
  board.apply(:remove(2))
  board.apply(:set_policy(Policy {}))
  expect board.day.visits()[0].due(board.day.policy) == one + 60
  expect board.record.last()?.topic == :reprieve
}

test "a day can't be opened over another, closed twice, or left with no table" {
  var board = open_board()
  board.welcome("Ames")
  expect board.apply(:open_day(next_saturday, one, 16 * 60)) fails Refusal.out_of_date
  expect board.apply(:remove_last_table) fails Refusal.last_table
  board.apply(:close_day)
  expect board.apply(:close_day) fails Refusal.not_open
  expect history_of(board, "Ames").owed == 60
}

test "minutes are carried through several days, until all of them are made up" {
  var board = board_after_a_shortening()
  var owed = List<Int>()
  for week in 1..=5 {
    board.apply(:close_day)
    owed.push(history_of(board, "Ames").owed)
    board.apply(:open_day(saturday.plus_days(7 * week) else saturday, one, 16 * 60))
    board.welcome("Ames")

    // In the first of these weeks, the day is closed before they have a table.
    if week > 1 {
      for minute in [one, one + 120] { board.follow_advice(minute) }
    }
  }

  expect owed == [25, 85, 55, 25, 0]
}

test "a family keeps its protection if the day is closed just as it sits down" {
  var board = board_after_a_shortening()
  board.apply(:close_day)
  board.apply(:open_day(next_saturday, one, 16 * 60))
  board.welcome("Ames")
  board.follow_advice(one)
  board.apply(:close_day)
  expect history_of(board, "Ames")
    == History { owed: 85, times_shortened: 1, was_shortened_last: true }
}

test "a corrected time ends a visit now, and not before the minutes that it has had" {
  late_news: List<Change> = [
    :set_policy(Policy { closes: 4 * 60 }),
    :amend(1, Details { name: "Ames", size: 2, last_bus: one + 56 }),
  ]

  for change in late_news {
    var board = open_board()
    board.welcome("Ames")
    board.follow_advice(one)
    board.advance(one + 55)
    board.apply(change)
    board.follow_advice(one + 58)
    expect board.day.outcomes.map(outcome => outcome.minutes()) == [55]
    expect history_of(board, "Ames").owed == 5
  }
}

test "nobody is asked to finish while an empty table is held for a party that's out of time" {
  var board = open_board()
  board.apply(:add_table)
  for (name, minute) in [("Ames", one), ("Bell", one + 6)] {
    board.welcome(name)
    board.follow_advice(minute)
  }

  // Table 1 is cleared for the Coles, who have to sit down by 13:35 because of their bus.
  board.apply(:arrive(Details { name: "Cole", size: 2, last_bus: one + 60 }))
  board.apply(:check(3))
  board.follow_advice(one + 30)
  board.welcome("Diaz")
  board.advance(one + 35)
  board.apply(:finish(1, :own_choice))
  board.advance(one + 36)
  expect advice.steps(board.day) == [:send_home(3), :seat(Place { ticket: 4, table: 0 })]
}

// The Coles are saying goodbye for the Diazes, with ticket 3. So are the Ameses, who were shortened
// last week, for the Egans.
fn board_with_two_goodbyes() -> Board {
  var board = board_after_a_shortening()
  board.apply(:close_day)
  board.apply(:add_table)
  board.apply(:open_day(next_saturday, one, 16 * 60))
  for (name, minute) in [("Ames", 0), ("Cole", 20), ("Diaz", 55), ("Egan", 55)] {
    board.welcome(name)
    board.follow_advice(one + minute)
  }

  board
}

test "when only one of two families has to go after all, the one shortened last time stays" {
  var board = board_with_two_goodbyes()
  expect board.day.visits().map(visit => visit.due(board.day.policy)) == [one + 60, one + 60]
  board.advance(one + 57)
  board.apply(:remove(3))
  expect board.day.visits().map(visit => visit.due(board.day.policy)) == [one + 85, one + 60]
  expect board.record[board.record.size - 2..].map(entry => entry.text) == [
    "Ticket 2. Still asked to finish, now so that ticket 4 can have table 2. That spares a family that was shortened last time.",
    "Ticket 1. May stay after all, since the table is no longer needed.",
  ]
  board.follow_advice(one + 60)
  expect board.day.visits().map(visit => visit.party.details.name) == ["Ames", "Egan"]
}

test "the forecast knows who will stay once a table is added for one of two waiting parties" {
  var board = board_with_two_goodbyes()
  board.apply(:add_table)
  shortened = advice.forecast(board.day).filter(outcome => outcome.ending == :shortened)
  expect shortened.map(outcome => outcome.party.details.name) == ["Cole"]
}

test "a protected family still has to go if the other table wouldn't do" {
  var board = board_with_two_goodbyes()
  board.apply(:refit_table(0, 6, []))
  board.apply(:amend(4, Details { name: "Egan", size: 6 }))
  board.apply(:remove(3))
  expect board.day.visits().map(visit => visit.due(board.day.policy)) == [one + 60, one + 80]
}

// The first build saved this at 14:05, with the Bells saying goodbye for the Coles.
const old_backup: [u8] = embed "old_backup.json"

test "a backup from the first build is read, and its day goes on" {
  var board = json.decode<Board>(old_backup)
  board.follow_advice(one + 70)
  expect ["Ames", "Bell"].map(name => history_of(board, name).owed) == [25, 25]
  expect board.day.visits().map(visit => visit.party.details.name) == ["Cole"]
}

test "a name that's corrected to a family that gave up takes its place, and only today's" {
  var board = open_board()
  for _ in 0..2 {
    board.apply(:close_day)
    board.apply(:open_day(saturday, one, 16 * 60))
    board.welcome("Ames")
    board.apply(:send_home(1))
  }

  board.welcome("Amse")
  board.apply(:amend(2, Details { name: "Ames", size: 2 }))
  expect board.day.waiting[0].history.owed == 60
  for minute in [one, one + 90] { board.follow_advice(minute) }
  expect history_of(board, "Ames").owed == 30
  expect board.register.families.get("ames")?.visits.map(visit => visit.minutes) == [0, 90]
}

// A build that counted each entry saved this at 13:35. Ames gave up and is waiting again, Bell gave
// up and has just sat down, Cole gave up twice, and Diaz had 35 minutes and is waiting again.
const old_second_entries: [u8] = embed "old_second_entries.json"

test "a saved day with second entries opens as it was, and counts the day once as they end" {
  (bell_stays, bell_is_owed) = each((10, 50), (90, 0))
  names = ["Ames", "Bell", "Cole", "Diaz"]
  var board = json.decode<Board>(old_second_entries)
  expect names.map(name => history_of(board, name).owed) == [60, 60, 120, 25]
  board.welcome("Cole")
  board.apply(:amend(8, Details { name: "Diaz", size: 3 }))
  board.advance(one + 35 + bell_stays)
  board.apply(:close_day)
  expect names.map(name => history_of(board, name).owed) == [60, bell_is_owed, 60, 25]
  expect board.day.outcomes.sum(outcome => outcome.carried()) == 145 + bell_is_owed
  expect board.register.families.get("cole")?.visits.size == 1
}

// Ames was shortened once, is owed 30 minutes, and has just sat down, guaranteed for an hour.
fn board_with_a_protected_visit(last_bus: Minute? = none) -> Board {
  var board = open_board()
  board.welcome("Ames")
  board.follow_advice(one)
  board.advance(one + 30)
  board.apply(:finish(1, :stopped))
  board.apply(:close_day)
  board.apply(:open_day(next_saturday, one, 16 * 60))
  board.apply(:arrive(Details { name: "Ames", size: 2, last_bus }))
  board.apply(:check(1))
  board.follow_advice(one)
  board
}

// Returns what Ames takes home, if this change ends that visit after so many minutes.
fn protected_visit_ends(minutes: Int, change: Change, last_bus: Minute? = none) -> History {
  var board = board_with_a_protected_visit(last_bus: last_bus)
  board.advance(one + minutes)
  board.apply(change)
  history_of(board, "Ames")
}

test "closing or the bus doesn't use up a family's protection inside its guarantee" {
  used_up = History { owed: 30, times_shortened: 1 }
  kept = History { ..used_up, was_shortened_last: true }
  expect protected_visit_ends(12, :close_day) == History { ..kept, owed: 78 }
  expect protected_visit_ends(59, :finish(1, :own_choice), last_bus: one + 74)
    == History { ..kept, owed: 31 }
  expect protected_visit_ends(60, :close_day) == used_up
  expect protected_visit_ends(12, :finish(1, :own_choice)) == used_up
}

test "a correction moves neither a longer ticket's lines, nor those of the family's giving up" {
  var board = open_board()
  board.welcome("Ames")
  board.apply(:send_home(1))
  board.welcome("Ames")
  for ticket in 3..=20 { board.welcome("Family {ticket}") }
  board.apply(:amend(2, Details { name: "Dunn", size: 2 }))
  expect ["Ames", "Dunn", "Family 20"].map(
    name => board.record.count(entry => entry.family == name)
  ) == [3, 3, 2]
}

fn Board.names_in_turn(self) -> Text {
  line_up.queue(@day).map(party => party.details.name).join(", ")
}

// Opens a day after one on which this family had no visit.
fn board_after_no_visit(name: Str) -> Board {
  var board = open_board()
  board.welcome(name)
  board.apply(:close_day)
  board.apply(:open_day(next_saturday, one, 16 * 60))
  board
}

test "giving up today, or being taken off, neither earns the first place nor loses it" {
  (went_without, in_turn) = each(("Cole", "Egan, Bell"), ("Bell", "Bell, Egan"))
  var board = board_after_no_visit(went_without)
  board.advance(one + 5)
  board.welcome("Bell")
  board.apply(each(Change.send_home(1), Change.remove(1)))
  for (name, minute) in [("Egan", one + 6), ("Bell", one + 7)] {
    board.advance(minute)
    board.welcome(name)
  }

  expect board.names_in_turn() == in_turn
}

test "a corrected name brings its own family's place in the queue" {
  var board = board_after_no_visit("Cole")
  for name in ["Bell", "Coel"] { board.welcome(name) }
  board.apply(:amend(2, Details { name: "Cole", size: 2 }))
  expect board.names_in_turn() == "Cole, Bell"
  board.apply(:amend(2, Details { name: "Dunn", size: 2 }))
  expect board.names_in_turn() == "Bell, Dunn"
}

// The build before Longest wait saved this, after a day on which Cole had no visit.
const old_no_visit: Str = embed "old_no_visit.json"

test "a family that was saved with no visit goes first, and on just its next day" {
  var board = read(old_no_visit) else panic("the board wasn't read")
  board.apply(:set_policy(Policy { longest_wait: 240 }))
  for (cole_is_owed, in_turn) in [(60, "Cole, Bell"), (30, "Bell, Cole")] {
    board.apply(:open_day(saturday, 9 * 60, 16 * 60))
    expect history_of(board, "Cole").owed == cole_is_owed
    for (name, minute) in [("Ames", 0), ("Bell", 5), ("Cole", 10)] {
      board.advance(9 * 60 + minute)
      board.welcome(name)
      board.follow_advice(9 * 60 + minute)
    }

    expect board.names_in_turn() == in_turn
    for minute in [10 * 60, 11 * 60 + 30, 12 * 60 + 30] { board.follow_advice(minute) }
    board.apply(:close_day)
  }
}
