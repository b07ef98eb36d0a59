// What the coordinator should do now, and how the day will go if that advice is followed.
import ./clock { last_minute }
import ./day { Day, may_sit }
import ./line_up { Place }
import ./shortening { Proposal }
import ./visit { Outcome }

// The forecast allows this many minutes from a party's arrival until it has been checked.
pub const checking_time = 10

pub type Step = finish(ticket: Int) | send_home(ticket: Int) | seat(Place) | shorten(Proposal)

// Lists all that can be done at this minute, in the order to do it.
pub fn steps(day: Day) -> List<Step> {
  // The coordinator is shown the proposal, and no other visit to shorten.
  claim every step in result {
    if step is :shorten(proposal) { shortening.propose(day) == proposal }
  }

  claim if shortening.propose(day) is some(proposal) { result.has(:shorten(proposal)) }

  // A party whose table is empty is called to it, and the board will let it sit there.
  claim every place in line_up.places(day) {
    day.tables[place.table].visit is not none or result.has(:seat(place))
  }

  claim every step in result {
    if step is :seat(place) { may_sit(day, place.ticket, place.table) }
  }

  // Nobody is told that their time is up before it is.
  claim every step in result {
    if step is :finish(_) { is_due_to_go(day, step) }
  }

  var found = departures(day) + line_up.calls(day).map(place => Step.seat(place))
  if shortening.propose(day) is some(proposal) { found.push(:shorten(proposal)) }
  found
}

// Lists the visits whose time is up, and then the parties that have no time left for one.
fn departures(day: Day) -> List<Step> {
  claim every step in result { is_due_to_go(day, step) }

  var found = List<Step>()
  for visit in day.visits() {
    if visit.is_over(day.now, day.policy) { found.push(:finish(visit.party.ticket)) }
  }

  for party in day.waiting {
    if not party.has_time(day.now, day.policy) { found.push(:send_home(party.ticket)) }
  }

  found
}

// Lists the tickets of the unchecked parties whose checks should be over by now.
pub fn checks_due(day: Day) -> List<Int> {
  due = day.waiting.filter(
    party => not party.is_checked and party.arrived + checking_time <= day.now
  )
  due.map(party => party.ticket)
}

// The forecast gives the expected times. It plays out the rest of the day, with its checks and its
// cuts, supposing that nobody else arrives. Returns every party's outcome, beginning with those
// that have already happened. The top of look_ahead.stet says how the look ahead differs from it.
pub fn forecast(day: Day) -> List<Outcome> {
  var future = day
  play_out(edit future) catch refusal {
    panic("the board refused its own advice: {refusal.message}")
  }

  future.outcomes
}

fn play_out(edit day: Day) {
  // Those who are being called go to the tables that they're called to, even if another that's
  // about to be cleared would fit them better.
  for place in line_up.calls(day) { follow(edit day, :seat(place)) }

  loop {
    for step in departures(day) { follow(edit day, step) }
    while line_up.seat_next(edit day) is not none {}

    // A proposal is the last of the steps, and takes by far the longest to find.
    if shortening.propose(day) is some(proposal) {
      follow(edit day, :shorten(proposal))
      continue
    }

    if day.present().is_empty() or day.now == last_minute { return }
    day.advance(day.now + 1)
    for ticket in checks_due(day) { day.check(ticket) }
  }
}

fn follow(edit day: Day, step: Step) {
  match step {
    :finish(ticket) => _ = day.finish(ticket, :own_choice)
    :send_home(ticket) => _ = day.send_home(ticket)
    :seat(place) => day.seat(place.ticket, place.table)
    :shorten(proposal) => day.shorten(proposal)
  }

  day.settle_holds()
}

// The rest of this file is for the claims.

spec fn is_due_to_go(day: Day, step: Step) -> Bool {
  match step {
    :finish(ticket) => any table in day.tables {
      table.visit is some(visit)
        and visit.party.ticket == ticket
        and visit.due(day.policy) <= day.now
    }
    :send_home(_) => true
    else => false
  }
}
