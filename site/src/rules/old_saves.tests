// Opens the boards in old_saves/, which earlier builds saved, and plays on from them.
import ./board { Board }
import ./board_fixtures {
  follow_advice, history_of, names_in_turn, nine, open_next_day, saturday, visits_played_out,
  welcome,
}
import ./day_fixtures { one }
import ./party { Details }
import ./policy { Policy }

// This is how the page reads a saved board or a backup.
fn open_save(text: Str) -> Board { board.read(text) else panic("the board wasn't read") }

// The first build saved this at 14:05, with the Bells saying goodbye for the Coles.
const old_backup: Str = embed "old_saves/old_backup.json"

test "a backup from the first build is read, and its day goes on" {
  var room = open_save(old_backup)
  follow_advice(edit room, at: one + 70)
  expect ["Ames", "Bell"].map(name => history_of(room, name).owed) == [25, 25]
  expect room.day.visits().map(visit => visit.party.details.name) == ["Cole"]
}

// A build that counted each entry saved this at 13:35. Ames gave up and is waiting again, Bell gave
// up and has just sat down, Cole gave up twice, and Diaz had 35 minutes and is waiting again.
const old_second_entries: Str = embed "old_saves/old_second_entries.json"

test "a saved day with second entries opens as it was, and counts the day once as they end" {
  (bell_stays, bell_is_owed) = each((10, 50), (90, 0))
  names = ["Ames", "Bell", "Cole", "Diaz"]
  var room = open_save(old_second_entries)
  expect names.map(name => history_of(room, name).owed) == [60, 60, 120, 25]
  welcome(edit room, "Cole")
  room.apply(:amend(8, Details { name: "Diaz", size: 3 }))
  room.advance(one + 35 + bell_stays)
  room.apply(:close_day)
  expect names.map(name => history_of(room, name).owed) == [60, bell_is_owed, 60, 25]
  expect room.day.outcomes.sum(outcome => outcome.carried()) == 145 + bell_is_owed
  expect room.register.families.get("cole")?.visits.size == 1
}

// A build that told spellings apart saved this. The register has both D'Arcy and D’Arcy, and Le
// Roux with two spaces. Le Roux with one, N'Dour and N’Dour are waiting, each as a new family.
const old_spellings: Str = embed "old_saves/old_spellings.json"

test "a family that was saved with an odd spelling is found by the plain one" {
  var room = open_save(old_spellings)
  room.apply(:arrive(Details { name: "O'Shea", size: 2 }))
  room.apply(:send_home(4))
  expect history_of(room, "O’Shea").owed == 120 and room.register.families.size == 5
}

test "families that were saved apart stay apart, whether in the register or in the queue" {
  names = ["D'ARCY", "D’ARCY", "Le  Roux", "Le Roux", "N'Dour", "N’Dour"]
  var room = open_save(old_spellings)
  expect names.map(name => history_of(room, name).owed) == [60, 40, 60, 0, 0, 0]
  room.apply(:amend(3, Details { name: "N’Dour", size: 3 }))
  for name in names[..3] { room.apply(:arrive(Details { name, size: 2 })) }
  open_next_day(edit room)
  expect names.map(name => history_of(room, name).owed) == [120, 100, 120, 60, 60, 60]
  expect room.register.families.size == 8

  // A third spelling goes to one of them, and doesn't start another family.
  expect history_of(room, "D‘Arcy").owed == 120

  room.apply(:forget("D'Arcy"))
  expect history_of(room, "D’Arcy").owed == 100
  expect ["D'", "D’"].map(start => room.record.count(entry => entry.family.starts_with(start)))
    == [0, 6]
}

// The build before Longest wait saved this, after a day on which Cole had no visit.
const old_no_visit: Str = embed "old_saves/old_no_visit.json"

test "a family that was saved with no visit goes first, and on just its next day" {
  var room = open_save(old_no_visit)
  room.apply(:set_policy(Policy { longest_wait: 240 }))
  for (cole_is_owed, in_turn) in [(60, "Cole, Bell"), (30, "Bell, Cole")] {
    open_next_day(edit room, date: saturday)
    expect history_of(room, "Cole").owed == cole_is_owed
    for (name, minute) in [("Ames", 0), ("Bell", 5), ("Cole", 10)] {
      room.advance(nine + minute)
      welcome(edit room, name)
      follow_advice(edit room, at: nine + minute)
    }

    expect names_in_turn(room) == in_turn
    for minute in [10 * 60, 11 * 60 + 30, 12 * 60 + 30] { follow_advice(edit room, at: minute) }
    room.apply(:close_day)
  }
}

// The build before tables kept to the queue saved this at 09:30. Ames is saying goodbye for Cole,
// with Bell and Dunn also waiting.
const old_held_table: Str = embed "old_saves/old_held_table.json"

test "a table that an older build held for a later arrival stays held for it" {
  room = open_save(old_held_table)
  expect room.day.tables[0].visit?.notice?.given == nine + 30 and room.day.tables[0].held_for == 3
  expect visits_played_out(room)[..2] == ["Ames 09:00-09:35, owed 25", "Cole 09:35-10:10, owed 25"]
}
