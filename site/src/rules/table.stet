// A table takes one party at a time.
import json { Json }
import ./party { Details, Headcount, Need }
import ./visit { Visit }

// `held_for` is the ticket of the waiting party that a visit here was shortened for.
pub type Table {
  pub readonly seats: Headcount,
  pub readonly features: List<Need> = [],
  pub readonly visit: Visit? = none,
  pub held_for: Int? = none,
}
  // A table never has more people than seats, and it offers all that they need.
  claim if @visit is some(visit) { visit.party.details.size <= @seats }
  claim if @visit is some(visit) {
    every need in visit.party.details.needs { @features.has(need) }
  }

pub Table is Json

pub fn Table.new(seats: Headcount, take features: List<Need> = []) -> Table {
  Table { seats, features }
}

pub fn Table.suits(self, details: Details) -> Bool {
  claim result == (details.size <= @seats and every need in details.needs { @features.has(need) })

  details.size <= @seats and details.needs.all(need => @features.has(need))
}

pub fn Table.set_visit(edit self, take visit: Visit?) {
  proved require if visit is some(it) { @suits(it.party.details) }

  @visit = visit
}

// Returns false, and changes nothing, if the table would no longer suit the party that's at it.
pub fn Table.refit(edit self, seats: Headcount, features: [Need]) -> Bool {
  claim if result { @seats == seats and @features == features } else { identical(self, old self) }
  claim @visit == old @visit and @held_for == old @held_for

  var refitted = Table(seats, features)
  if @visit is some(visit) {
    if not refitted.suits(visit.party.details) { return false }
    refitted.visit = visit
  }

  refitted.held_for = @held_for
  self = refitted
  true
}

// Tables are known by their position in the code, and are numbered from 1 in the room.
pub fn name(position: Size) -> Text { "table {position + 1}" }

pub fn title(position: Size) -> Text { "Table {position + 1}" }

test "a table suits a party that fits and has its needs met" {
  table = Table(3, features: [:step_free, :quiet])
  expect table.suits(Details { name: "Ames", size: 3, needs: [:quiet] })
  expect not table.suits(Details { name: "Ames", size: 4 })
  expect not table.suits(Details { name: "Ames", size: 1, needs: [:quiet, :hearing_loop] })
}
