// The record of every decision, with the latest first.
import browser
import csv
import fields
import icons { Icon }
import extra/data_table { DataTable }
import ../desk
import ../rules/board { Entry, Topic, lines_kept }
import ../rules/clock
import ./families { EraseButton }

data Line { number: Int, when: Text, topic: Text, family: Text, text: Text }
pub Line is fields.Fields

fn lines_of(record: [Entry]) -> List<Line> {
  var lines = List<Line>()
  for number, entry in reverse record {
    when = "{entry.date} {clock.time(entry.at)}"
    lines.push(Line {
      number,
      when,
      topic: entry.topic.label,
      family: entry.family,
      text: entry.text,
    })
  }

  lines
}

fn download() {
  var out = csv.Writer.for_people(',')
  out.write_row(["When", "Topic", "Family", "What happened"])
  for line in reverse lines_of(desk.board.record) {
    out.write_row([line.when, line.topic, line.family, line.text])
  }

  // Excel needs the mark at the start to read accented names.
  Files.download(File(["\u{feff}{out.take_text()}"], "visiting-record-{desk.board.date}.csv"))
}

pub view Record() {
  live lines = lines_of(desk.board.record)
  live columns = [
    data_table.column("when", "When"),
    data_table.column("topic", "Topic", filter: true),
    data_table.column("family", "Family"),
    data_table.column("text", "What happened", sortable: false),
    data_table.actions_column("Erase", 90),
  ]
  live table = data_table.table(@lines, line => "{line.number}", @columns)

  <section class="panel stack ledger">
    <div class="heading">
      <hgroup>
        <h2>"Record"</h2>
        <p>"Each decision and its reason. The latest {lines_kept.with_commas()} lines are kept."</p>
      </hgroup>
      <button on.click={download()}>
        <Icon name={icons.download}/>"Download as a spreadsheet"
      </button>
    </div>
    <DataTable table={@table} label="Record" empty="Nothing has happened yet.">
      view cell(line, field) {
        match field {
          "when" => <span class="when">{line.when}</span>
          "topic" => <span class="tag" class.amber={line.topic == Topic.shortening.label}>
            {line.topic}
          </span>
          "family" => <strong>{line.family}</strong>
          "text" => <span class="what">{line.text}</span>
          else => if not line.family.is_empty() { <EraseButton name={line.family}/> }
        }
      }
    </DataTable>
  </section>
}
