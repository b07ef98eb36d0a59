// Makes each kind of change for `Board.apply`, and writes it in the record. The claims here are
// steps toward the ones on `apply`, which are the ones to read.
part of board

fn Board.arrive(edit self, details: Details) {
  claim succeeds == may_arrive(old self, details)

  // A party arrives with just what its family began the day with.
  claim if succeeds {
    @day.waiting.last() is some(party) and party.history == @entry_history(party.family())
  }

  if not @is_open { fail Refusal.not_open }
  entered = @with_free_name(details, none)
  ticket = @day.admit(entered, @background_of(entered.name))
  @note(:arrival, @party(ticket), "Arrived: {wording.details(details)}.")
}

fn Board.check(edit self, ticket: Int) {
  @day.check(ticket)
  @note(:arrival, @party(ticket), "Checked, and waiting for a table.")
}

fn Board.amend(edit self, ticket: Int, details: Details) {
  claim if succeeds {
    keeps_the_rest(old @day, :amend(ticket, details), @day)
      and asks_only_as_proposed(old @day, :amend(ticket, details), @day)
      and if old @adds_up() { carries_history(old self, :amend(ticket, details), self) }
  }

  entered = @with_free_name(details, ticket)
  background = @background_of(entered.name)
  prove if @adds_up() {
    promises.began_with(@day, @register, background.family_key, background.history)
  }

  @day.amend(ticket, entered, background)
  prove if old @adds_up() { @adds_up() }
  amended = @party(ticket)
  @move_lines(amended)
  @note(:arrival, amended, "Details changed: {wording.details(details)}.")
}

fn Board.seat(edit self, place: Place) {
  claim if succeeds and old @adds_up() { carries_history(old self, :seat(place), self) }

  by_whom = if line_up.places(@day).has(place) { "" } else { " by the coordinator's own choice" }
  @day.seat(place.ticket, place.table)
  seated = @day.tables[place.table].visit else panic("the party has just sat down")
  guarantee = "guaranteed until {clock.time(min(seated.guarantee_ends(), seated.due(@day.policy)))}"
  extra = if seated.made_up == 0 { "" } else { ", with {span(seated.made_up)} made up" }
  @note(:seating, seated.party, "Seated at {table.name(place.table)}{by_whom}, {guarantee}{extra}.")
}

fn Board.move(edit self, place: Place) {
  claim if succeeds { moves_one_party(old @day, place, @day) }
  claim if succeeds { moves_at_no_cost(old @day, place, @day) }

  from = @day.table_of(place.ticket) else fail Refusal.out_of_date
  @day.move(place.ticket, place.table)
  text = "Moved from {table.name(from)} to {table.name(place.table)}."
  @note(:seating, @party(place.ticket), text)
}

fn Board.shorten(edit self, proposal: Proposal) {
  claim succeeds == (shortening.propose(old @day) == proposal)
  claim if succeeds {
    keeps_the_rest(old @day, :shorten(proposal), @day)
      and keeps_time_had(old @day, :shorten(proposal), @day)
      and keeps_past_ends(old @day, :shorten(proposal), @day)
      and promises.keeps_notices(old @day, :shorten(proposal), @day)
      and asks_only_as_proposed(old @day, :shorten(proposal), @day)
      and if day.takes_nothing_in_vain(old @day) { day.takes_nothing_in_vain(@day) }
  }

  @day.shorten(proposal)
  end = clock.time(@day.now + @day.policy.goodbye)
  request = "Asked to finish at {end}, so that ticket {proposal.holder_ticket} can have {table.name(proposal.table)}."
  grounds =
    wording.grounds(proposal, "ticket {proposal.named.ticket}", "ticket {proposal.holder_ticket}")
  @note(
    :shortening,
    @party(proposal.ticket),
    "{request} {grounds} {wording.reason(proposal.reason)}",
  )
}

fn Board.finish(edit self, ticket: Int, if_early: EarlyEnding) {
  claim if succeeds and old @adds_up() { counts_the_day_once(old self, self) }
  claim if succeeds and old @adds_up() {
    settles_leavers(old self, :finish(ticket, if_early), self)
  }

  claim spares_the_rest(old self, :finish(ticket, if_early), self)

  earlier = @earlier_visits(@party(ticket).family())
  outcome = @day.finish(ticket, if_early)
  prove if old @adds_up() { day.starts_afresh(old @day, outcome.party) }
  @register.settle(outcome, @date, earlier)
  proof promises.leaving_adds_up(old @day, old @register, outcome, @day, @register)
  @note(:departure, outcome.party, wording.outcome(outcome))
}

fn Board.send_home(edit self, ticket: Int) {
  claim if succeeds and old @adds_up() { counts_the_day_once(old self, self) }
  claim if succeeds and old @adds_up() { settles_leavers(old self, :send_home(ticket), self) }
  claim spares_the_rest(old self, :send_home(ticket), self)

  earlier = @earlier_visits(@party(ticket).family())
  outcome = @day.send_home(ticket)
  prove every party in @day.waiting { (old @day.waiting).has(party) }
  prove if old @adds_up() { day.starts_afresh(old @day, outcome.party) }
  @register.settle(outcome, @date, earlier)
  proof promises.leaving_adds_up(old @day, old @register, outcome, @day, @register)
  prove if old @adds_up() { promises.has_no_other(@day, outcome.party.family(), none) }
  @note(:departure, outcome.party, wording.outcome(outcome))
}

fn Board.set_policy(edit self, policy: Policy) {
  @day.set_policy(policy)
  @note_of_room("Rules changed. {wording.policy(policy)}")
}

fn Board.add_table(edit self) {
  @day.add_table()
  @note_of_room("{table.title(@day.tables.size - 1)} added.")
}

fn Board.refit_table(edit self, position: Size, seats: Headcount, features: [Need]) {
  @day.refit_table(position, seats, features)
  @note_of_room("{table.title(position)} now has {wording.furniture(@day.tables[position])}.")
}

fn Board.remove_last_table(edit self) {
  @day.remove_last_table()
  @note_of_room("{table.title(@day.tables.size)} removed.")
}

fn Board.forget(edit self, name: Str) {
  claim register.only_changes(old @family_of(name), old @register, @register)
  claim identical(@day, old @day)

  (erased, namesakes) = (plain(name), old_saves.namesakes(self, name))
  family = old_saves.key_among(namesakes, name) else erased
  if @day.families().has(family) { fail Refusal.on_board }
  @register.forget(family)
  @record.retain(
    entry => plain(entry.family) != erased
      or old_saves.is_kept_apart(namesakes, entry.family, family)
  )
  @note_of_room("A family's details were erased.")
}

fn Board.close_day(edit self) {
  claim succeeds == old @is_open and not @is_open
  claim if succeeds and old @adds_up() { settles_leavers(old self, :close_day, self) }
  claim if succeeds and old @adds_up() { counts_the_day_once(old self, self) }
  claim spares_the_rest(old self, :close_day, self)
  claim @day.tables.size == old @day.tables.size

  if not @is_open { fail Refusal.not_open }
  for turn, party in copy @day.waiting {
    invariant @is_open and @day.tables == old @day.tables
    invariant @day.waiting == (old @day.waiting)[turn..]
    invariant @day.now == old @day.now and @day.policy == old @day.policy
    invariant if old @adds_up() { @adds_up() and counts_the_day_once(old self, self) }
    invariant if old @adds_up() {
      every gone in (old @day.waiting)[..turn] { is_owed_a_visit(old @day, gone, @register) }
    }

    invariant spares_the_rest(old self, :close_day, self)

    @send_home(party.ticket)
  }

  for position in 0..@day.tables.size {
    invariant @is_open and @day.waiting.is_empty() and @day.tables.size == old @day.tables.size
    invariant every at in 0..position { @day.tables[at].visit is none }
    invariant every at in position..@day.tables.size { @day.tables[at] == old @day.tables[at] }
    invariant @day.now == old @day.now and @day.policy == old @day.policy
    invariant if old @adds_up() { @adds_up() and counts_the_day_once(old self, self) }
    invariant if old @adds_up() {
      every gone in old @day.waiting { is_owed_a_visit(old @day, gone, @register) }
    }

    invariant if old @adds_up() {
      every at in 0..position {
        if (old @day.tables[at]).visit is some(gone) {
          is_settled(old @day, gone, :closing, @register)
        }
      }
    }

    invariant spares_the_rest(old self, :close_day, self)

    seated = @day.tables[position].visit else continue
    @finish(seated.party.ticket, :closing)
  }

  @is_open = false
  @note_of_room("The day was closed.")
}

fn Board.open_day(edit self, date: Date, now: Minute, closes: Minute) {
  if @is_open { fail Refusal.out_of_date }
  if now + shortest_visit > closes { fail Refusal.too_late }
  @day = Day(now, Policy { ..@day.policy, closes }, @day.tables)
  (@date, @is_open) = (date, true)
  @note_of_room("{opening_label} {wording.policy(@day.policy)}")
}

fn Board.spare_protected(edit self) {
  claim identical(self, Board { ..old self, day: @day, record: @record })
  claim day.passes_holds_on(old @day, @day)
  claim every table in @day.tables { day.spares_all_it_can(@day, table) }
  claim if day.takes_nothing_in_vain(old @day) { @day == old @day }

  for position in @day.spare_protected() {
    (some(asked), some(ticket)) = (@day.tables[position].visit, @day.tables[position].held_for)
      else panic("a table only takes over a hold during its goodbyes")
    request = "Still asked to finish, now so that ticket {ticket} can have {table.name(position)}."
    @note(:shortening, asked.party, "{request} That spares a family that was shortened last time.")
  }
}

fn Board.release_tables(edit self) {
  claim day.releases(old @day, @day) and day.takes_nothing_in_vain(@day)
  claim identical(self, Board { ..old self, day: @day, record: @record })

  for party in @day.release_tables() {
    @note(:reprieve, party, "May stay after all, since the table is no longer needed.")
  }
}

fn Board.party(self, ticket: Int) -> Party {
  claim succeeds == (is_waiting(@day, ticket) or is_seated(@day, ticket))

  @day.present().first_where(party => party.ticket == ticket) else fail Refusal.out_of_date
}
