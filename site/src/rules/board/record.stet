// Writes the lines of the record.
part of board

// The browser has little room, so older lines are dropped.
pub const lines_kept = 2000

// Saved lines are recognized by how they begin, so these two can't be reworded.
const opening_label = "The day was opened."

fn ticket_label(ticket: Int) -> Text { "Ticket {ticket}." }

fn Board.note(edit self, topic: Topic, party: Party, text: Str) {
  @write(topic, party.details.name, "{ticket_label(party.ticket)} {text}")
}

fn Board.note_of_room(edit self, text: Str) { @write(:room, "", text) }

fn Board.write(edit self, topic: Topic, family: Str, text: Str) {
  claim identical(self, Board { ..old self, record: @record })

  (date, at) = @calendar else (@date, @day.now)
  @record.push(Entry { date, at, topic, family, text })
  if @record.size > lines_kept { _ = @record.remove(0) }
}

// Puts the party's lines under the name that it has now. Tickets start again at each opening, even
// on the same date.
fn Board.move_lines(edit self, party: Party) {
  claim identical(self, Board { ..old self, record: @record })

  label = ticket_label(party.ticket)
  for at in reverse 0..@record.size {
    if @record[at].text.starts_with(opening_label) { return }
    if @record[at].text.starts_with(label) { @record[at].family = party.details.name }
  }
}
