// Shares tables out among parties, each of which will take any from a list of its own. A party is
// known here by its turn in the queue, and a table by its position.

// Puts a party that will take any of `tables` behind the others, and finds it one if it can.
// `takers` says who gets each table.
pub fn add_party(
  take tables: List<Size>,
  edit choices: List<List<Size>>,
  edit takers: List<Size?>,
) {
  proved require is_shared_out(choices, takers) and every table in tables { table < takers.size }

  claim choices == old choices + [old tables] and takers.size == old takers.size
  claim is_shared_out(choices, takers)

  (turn, has_choices) = (choices.size, not tables.is_empty())
  choices.push(tables)
  if not has_choices { return }
  var tried = List<Size>()
  is_found = find_table(turn, choices, edit takers, edit tried)
  prove every ahead in 0..turn { takers.has(ahead) == (old takers).has(ahead) }
  prove every plan: List<Size> {
    if not is_found { not makes_room(plan, turn, choices, takers) }
  } by {
    too_few_tables(plan, turn, takers, tried)
  }
}

// Gives each party that has a table, in turn, the soonest that it can have. `ready` says how soon
// each table is, and the least is the soonest.
pub fn bring_forward(choices: [List<Size>], ready: [Int], edit takers: List<Size?>) {
  proved require ready.size == takers.size and is_shared_out(choices, takers)

  // The same parties have a table.
  claim takers.size == old takers.size and is_shared_out(choices, takers)
  claim every turn: Size { takers.has(turn) == (old takers).has(turn) }

  // None could have a sooner one, unless another lost its own or one ahead of it had a later one.
  claim every turn in 0..choices.size {
    every plan: List<Size> { not is_sooner_plan(plan, turn, choices, ready, takers) }
  }

  var allowed: List<List<Size>> = choices
  for turn in 0..choices.size {
    invariant takers.size == old takers.size and allowed.size == choices.size
    invariant are_chosen(allowed, takers)
    invariant every other: Size { tables_of(other, takers) == tables_of(other, old takers) }
    invariant every other in turn..choices.size { allowed[other] == choices[other] }
    invariant every other in 0..choices.size { are_soonest(allowed[other], choices[other], ready) }
    invariant every ahead in 0..turn {
      every plan: List<Size> {
        not betters(plan, ahead, choices, allowed, ready, old takers)
      }
    }

    spec (allowed_before, before) = (allowed, takers)
    prove every other: Size { before.has(other) == (old takers).has(other) }
    prove every plan: List<Size> {
      if seats_the_same(plan, choices, old takers) and every ahead in 0..turn {
        not (old takers).has(ahead) or allowed[ahead].has(plan[ahead])
      } {
        seats_the_same(plan, allowed, takers)
      }
    }

    take_soonest(turn, ready, edit allowed, edit takers)
    prove every plan: List<Size> { not betters(plan, turn, choices, allowed, ready, old takers) }
    prove every ahead in 0..turn {
      every plan: List<Size> {
        if betters(plan, ahead, choices, allowed, ready, old takers) {
          betters(plan, ahead, choices, allowed_before, ready, old takers)
        }
      }
    }
  }

  prove every other: Size { takers.has(other) == (old takers).has(other) }
  prove every turn in 0..choices.size {
    every plan: List<Size> {
      if makes_room(plan, turn, choices, takers) { makes_room(plan, turn, choices, old takers) }
    }
  }

  prove every plan: List<Size> {
    if seats_the_same(plan, choices, takers) { seats_the_same(plan, choices, old takers) }
  }

  prove every turn in 0..choices.size {
    every plan: List<Size> {
      if is_sooner_plan(plan, turn, choices, ready, takers) {
        every ahead in 0..turn { not takers.has(ahead) or allowed[ahead].has(plan[ahead]) }
      }
    }
  }

  prove every turn in 0..choices.size {
    every plan: List<Size> {
      if is_sooner_plan(plan, turn, choices, ready, takers) {
        betters(plan, turn, choices, allowed, ready, old takers)
      }
    }
  }
}

// Moves the party to sooner and sooner tables. Afterwards it's only allowed those that are as soon
// as its own, so that it loses no time by making way for a later party.
fn take_soonest(
  turn: Size,
  ready: [Int],
  edit allowed: List<List<Size>>,
  edit takers: List<Size?>,
) {
  proved require turn < allowed.size and ready.size == takers.size
  proved require are_in_range(allowed, takers.size) and are_chosen(allowed, takers)
  proved require every other: Size { tables_of(other, takers) <= 1 }

  claim takers.size == old takers.size and are_chosen(allowed, takers)
  claim every other: Size { tables_of(other, takers) == tables_of(other, old takers) }
  claim allowed.size == old allowed.size
    and every other in 0..allowed.size { other == turn or allowed[other] == old allowed[other] }

  claim are_soonest(allowed[turn], old allowed[turn], ready)
  claim every plan: List<Size> {
    if (old takers).has(turn) and seats_the_same(plan, old allowed, old takers) {
      every table in allowed[turn] { ready[table] <= ready[plan[turn]] }
    }
  }

  tables = copy allowed[turn]
  while takers.find(some(turn)) is some(own) {
    invariant takers.size == old takers.size and are_chosen(allowed, takers)
    invariant every other: Size { tables_of(other, takers) == tables_of(other, old takers) }
    invariant allowed.size == old allowed.size
      and every other in 0..allowed.size { other == turn or allowed[other] == old allowed[other] }

    invariant are_soonest(allowed[turn], tables, ready)

    allowed[turn] = tables.filter(table => ready[table] < ready[own])
    takers[own] = none
    var tried = List<Size>()
    if find_table(turn, allowed, edit takers, edit tried) { continue }
    prove every other: Size {
      takers.has(other) == (other != turn and (old takers).has(other))
    }

    prove (old takers).has(turn) and tables == old allowed[turn]
    prove every table in tried {
      takers[table] is some(rival)
        and rival != turn
        and (old takers).has(rival)
        and rival < allowed.size
        and are_all_tried(old allowed[rival], tried)
    }

    prove every plan: List<Size> {
      if seats_the_same(plan, old allowed, old takers) and ready[plan[turn]] < ready[own] {
        crowds_in(plan, turn, takers, tried)
      }
    }

    prove every plan: List<Size> { not crowds_in(plan, turn, takers, tried) } by {
      too_few_tables(plan, turn, takers, tried)
    }

    allowed[turn] = tables.filter(table => ready[table] <= ready[own])
    takers[own] = turn
    return
  }
}

// Finds a table for the party whose turn it is. If all of its choices have takers, one of those
// moves to another choice of its own, which may in turn move a third.
fn find_table(
  turn: Size,
  choices: [List<Size>],
  edit takers: List<Size?>,
  edit tried: List<Size>,
) -> Bool {
  proved require turn < choices.size
    and are_in_range(choices, takers.size)
    and are_chosen(choices, takers)
  proved require every table in tried { table < takers.size and takers[table] is not none }

  claim takers.size == old takers.size and are_chosen(choices, takers)
  claim every table in tried { table < takers.size and takers[table] is not none }
  claim every table in old tried { tried.has(table) and takers[table] == old takers[table] }
  claim every table, taker in old takers { taker is none or takers[table] is not none }

  // This party gains a table, and the others at most change theirs.
  claim if result {
    every other: Size {
      tables_of(other, takers) == tables_of(other, old takers) + if other == turn { 1 } else { 0 }
    }
  }

  // Or else the search has tried all of its choices, and all those of each taker that it met.
  claim if not result { takers == old takers and are_all_tried(choices[turn], tried) }
  claim if not result {
    every table in tried {
      (old tried).has(table) or is_dead_end(table, choices, takers, tried)
    }
  }

  if choices[turn].first_where(table => takers[table] is none) is some(table) {
    takers[table] = turn
    return true
  }

  for at, table in choices[turn] {
    invariant takers == old takers and are_all_tried(choices[turn][..at], tried)

    if tried.has(table) { continue }
    tried.push(table)
    if takers[table] is some(taker) and find_table(taker, choices, edit takers, edit tried) {
      takers[table] = turn
      return true
    }
  }

  false
}

// The rest of this file is for the claims.

// A party has at most one table, which is among its choices. It only goes without if no other
// plan has room for it as well as those ahead of it that have a table.
pub spec fn is_shared_out(choices: [List<Size>], takers: [Size?]) -> Bool {
  are_in_range(choices, takers.size)
    and are_chosen(choices, takers)
    and (every turn: Size { tables_of(turn, takers) <= 1 })
    and every turn in 0..choices.size { takers.has(turn) or cannot_join(turn, choices, takers) }
}

pub spec fn are_in_range(choices: [List<Size>], table_count: Int) -> Bool {
  every tables in choices {
    every table in tables { table < table_count }
  }
}

pub spec fn are_chosen(choices: [List<Size>], takers: [Size?]) -> Bool {
  every table, taker in takers {
    if taker is some(turn) { turn < choices.size and choices[turn].has(table) }
  }
}

pub spec fn tables_of(turn: Size, takers: [Size?]) -> Int { takers.count(taker => taker == turn) }

spec fn are_all_tried(tables: [Size], tried: [Size]) -> Bool {
  every table in tables { tried.has(table) }
}

spec fn is_dead_end(table: Size, choices: [List<Size>], takers: [Size?], tried: [Size]) -> Bool {
  takers.get(table) is some(some(taker))
    and taker < choices.size
    and are_all_tried(choices[taker], tried)
}

pub spec fn cannot_join(turn: Size, choices: [List<Size>], takers: [Size?]) -> Bool {
  every plan: List<Size> { not makes_room(plan, turn, choices, takers) }
}

// A plan has a table for each turn. This one gives a different table, of its own choosing, to this
// party and to each one ahead of it that has a table now.
pub spec fn makes_room(plan: [Size], turn: Size, choices: [List<Size>], takers: [Size?]) -> Bool {
  turn < plan.size and turn < choices.size and every party in 0..=turn {
    if party == turn or takers.has(party) {
      choices[party].has(plan[party]) and every ahead in 0..party {
        if takers.has(ahead) { plan[ahead] != plan[party] }
      }
    }
  }
}

// This plan gives a different table, of its own choosing, to each party that has a table now.
pub spec fn seats_the_same(plan: [Size], choices: [List<Size>], takers: [Size?]) -> Bool {
  choices.size <= plan.size and every party in 0..choices.size {
    if takers.has(party) {
      choices[party].has(plan[party]) and every ahead in 0..party {
        if takers.has(ahead) { plan[ahead] != plan[party] }
      }
    }
  }
}

// It also gives this party a sooner table than it has now, and none that's ahead of it a later one.
pub spec fn is_sooner_plan(
  plan: [Size],
  turn: Int,
  choices: [List<Size>],
  ready: [Int],
  takers: [Size?],
) -> Bool {
  seats_the_same(plan, choices, takers) and takers.has(turn) and every table, taker in takers {
    if taker is some(party) and party <= turn {
      ready[plan[party]] <= ready[table] and (party < turn or ready[plan[party]] < ready[table])
    }
  }
}

// It keeps those ahead to what they're allowed, and has a sooner table for this party than one that
// it's allowed.
spec fn betters(
  plan: [Size],
  turn: Int,
  choices: [List<Size>],
  allowed: [List<Size>],
  ready: [Int],
  takers: [Size?],
) -> Bool {
  seats_the_same(plan, choices, takers)
    and takers.has(turn)
    and (every ahead in 0..turn { not takers.has(ahead) or allowed[ahead].has(plan[ahead]) })
    and any table in allowed[turn] { ready[plan[turn]] < ready[table] }
}

// These are some of the tables, and none that's as soon as one of them is left out.
spec fn are_soonest(kept: [Size], tables: [Size], ready: [Int]) -> Bool {
  every table in kept {
    tables.has(table) and every other in tables { kept.has(other) or ready[other] > ready[table] }
  }
}

// The plan gives this party, and the taker of each of these tables, a different one of them.
pub spec fn crowds_in(plan: [Size], turn: Size, takers: [Size?], tables: [Size]) -> Bool {
  turn < plan.size and tables.has(plan[turn]) and every table in tables {
    takers.get(table) is some(some(rival))
      and rival < plan.size
      and tables.has(plan[rival])
      and plan[rival] != plan[turn]
      and every other in tables {
        if takers.get(other) is some(some(next)) and next < rival { plan[next] != plan[rival] }
      }
  }
}

// That would be one more party than there are tables.
pub proof fn too_few_tables(plan: [Size], turn: Size, takers: [Size?], tried: [Size]) {
  require every other: Size { tables_of(other, takers) <= 1 }

  claim not crowds_in(plan, turn, takers, tried)

  // The rivals all differ, and so do the tables that the plan gives them.
  if crowds_in(plan, turn, takers, tried) {
    tables = range_list(0, takers.size).filter(table => tried.has(table))
    rivals = tables.map(table => takers[table] else turn) + [turn]
    prove every table in tables { takers[table] is some(rival) and rival != turn }

    prove every rival in rivals { 0 <= rival < plan.size and tried.has(plan[rival]) }

    wanted = rivals.map(rival => Int(plan.get(rival) else 0))

    prove every table in 0..takers.size {
      range_list(0, takers.size)[table] == table and (not tried.has(table) or tables.has(table))
    }

    pigeonhole(wanted, table => table, tables)
  }
}
