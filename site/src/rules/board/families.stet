// Finds the family that a name stands for, what it brings from earlier days, and whether it may be
// entered today.
part of board

// Returns what a party that's entered under this name brings with it.
pub fn Board.background_of(self, name: Str) -> Background {
  family_key = @family_of(name)
  Background {
    family_key,
    history: @entry_history(family_key),
    had_no_visit_last: @had_no_visit_last(family_key),
  }
}

// Returns the key of the family that a name stands for, which may be a new one.
pub fn Board.family_of(self, name: Str) -> Text {
  old_saves.key_among(old_saves.namesakes(self, name), name) else plain(name)
}

// Returns the history that a party of this family is entered with. Giving up today doesn't count.
fn Board.entry_history(self, family: Str) -> History {
  if @day.giving_up_of(family) is some(giving_up)
      and not old_saves.is_out_of_date(@day, giving_up) {
    return giving_up.party.history
  }

  @register.history_at(family)
}

// Says whether the family's latest day before this one ended with no visit. The register's last
// lines for a family are today's, one for each of its outcomes.
pub fn Board.had_no_visit_last(self, family: Str) -> Bool {
  visits = @register.families.get(family)?.visits else return false
  today = @day.outcomes.count(outcome => outcome.party.family() == family)
  visits.get(visits.size - today - 1)?.ending == :missed
}

// Lists the family's recent visits, less any giving up today, which its next outcome replaces.
fn Board.earlier_visits(self, family: Str) -> List<PastVisit> {
  var visits = copy @register.families.get(family)?.visits else List<PastVisit>()
  old_saves.drop_repeated_giving_up(@day, family, edit visits)
  if @day.giving_up_of(family) is not none { drop_giving_up(edit visits) }
  visits
}

// A family can't be here twice at once, or come back after its visit, or it would be paid the same
// minutes again.
fn Board.with_free_name(self, details: Details, own_ticket: Int?) -> Details {
  spec trimmed = unicode.trim(details.name)
  claim succeeds == (trimmed.size > 0 and may_enter(@day, @family_of(trimmed), own_ticket))
  claim if succeeds { result == Details { ..details, name: trimmed } }

  name = unicode.trim(details.name)
  if name.is_empty() { fail Refusal.no_name }
  family = @family_of(name)
  if @day.present().any(party => party.family() == family and own_ticket != party.ticket) {
    fail Refusal.already_here
  }

  if @day.has_visited(family) and not old_saves.is_back_after_visit(@day, family) {
    fail Refusal.had_visit
  }

  Details { ..details, name }
}
