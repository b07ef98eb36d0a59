// The register: what each family is owed, and how its recent visits went.
import fields
import icons { Icon }
import locale
import time { Date }
import extra/data_table { DataTable }
import ../desk
import ../rules/clock { span }
import ../rules/register { Family, PastVisit }

data Account {
  family_key: Text,
  name: Text,
  owed: Int,
  is_protected: Bool,
  times_shortened: Int,
  last_seen: Date?,
}

pub Account is fields.Fields

fn account_of(family_key: Str, family: Family) -> Account {
  Account {
    family_key,
    name: family.details.name,
    owed: family.history.owed,
    is_protected: family.history.was_shortened_last,
    times_shortened: family.history.times_shortened,
    last_seen: family.visits.last()?.date,
  }
}

pub view Families() {
  live accounts = desk.board.register.families.map((key, family) => account_of(key, family))
  live columns = [
    data_table.column("name", "Family"),
    data_table.column("owed", "Owed", numeric: true, searchable: false),
    data_table.column("times_shortened", "Times shortened", numeric: true, searchable: false),
    data_table.column("is_protected", "Protection", searchable: false),
    data_table.column("last_seen", "Last came", searchable: false),
    data_table.column("visits", "Recent visits, in minutes", sortable: false, has_data: false),
    data_table.actions_column("Erase", 90),
  ]
  live table = data_table.table(@accounts, account => account.name, @columns, default_sort: "-owed")

  <section class="panel stack ledger">
    <hgroup>
      <h2>"Families"</h2>
      <p class="total">
        "The room owes {span(@accounts.sum(it => it.owed))} to {@accounts.count(it => it.owed > 0).with_noun("family", "families")}."
      </p>
    </hgroup>
    <DataTable
      table={@table}
      label="Families"
      empty="A family is listed here once its first visit is over."
    >
      view cell(account, field) { <Cell account={account} field={field}/> }
    </DataTable>
  </section>
}

view Cell(account: Account, field: Str) {
  match field {
    "name" => <strong class="family">{account.name}</strong>
    "owed" => <span class="owed">
      if account.owed > 0 { {span(account.owed)} } else { "–" }
    </span>
    "times_shortened" => "{account.times_shortened}"
    "is_protected" => if account.is_protected {
      <span class="tag violet"><Icon name={icons.shield_check}/>"Shortened last time"</span>
    }
    "last_seen" => if account.last_seen is some(date) { {locale.date(date)} }
    "visits" => <Visits
      visits={desk.board.register.families.get(account.family_key)?.visits else []}
    />
    else => <EraseButton name={account.name}/>
  }
}

view Visits(visits: List<PastVisit>) {
  summary = visits
    .map(visit => "{locale.date(visit.date)}: {visit.ending.label}, {span(visit.minutes)}")
    .join(" · ")

  // One tooltip has them all, so that the keyboard stops here once for each family.
  <div class="tags" role="img" tabindex="0" aria-label={summary} data-tip={summary}>
    for at, visit in visits key at {
      <span
        class="tag past-visit"
        class.teal={visit.ending == :full}
        class.amber={visit.ending.is_shortening()}
        class.red={visit.ending == :missed}
      >
        "{visit.minutes}"
      </span>
    }
  </div>
}

pub view EraseButton(name: Str) {
  <button class="ghost small" aria-label="Erase {name}" on.click={erase(name)}>"Erase"</button>
}

fn erase(name: Str) {
  detail = "Its lines in the record go too, and so do any minutes that it's owed."
  desk.attempt_if_sure(:forget(name), "Erase the {name} family?", detail, "Erase")
}
