// Shares tables out among parties, each of which will take any from a list of its own. A party is
// known here by its turn in the queue, and a table by its position.

// Puts a party that will take any of `tables` behind the others, and finds it one if it can.
// `takers` says who gets each table.
pub fn add_party(
  take tables: List<Size>,
  edit choices: List<List<Size>>,
  edit takers: List<Size?>,
) {
  proved require is_shared_out(choices, takers) and every table in tables { table < takers.size }

  claim choices == old choices + [old tables] and takers.size == old takers.size
  claim is_shared_out(choices, takers)

  (turn, has_choices) = (choices.size, not tables.is_empty())
  choices.push(tables)
  if not has_choices { return }
  var tried = Set<Size>()
  is_found = find_table(turn, choices, edit takers, edit tried)
  prove every ahead in 0..turn { takers.has(ahead) == (old takers).has(ahead) }
  prove every plan: List<Size> {
    if not is_found { not makes_room(plan, turn, choices, takers) }
  } by {
    too_few_tables(plan, turn, choices, takers, tried)
  }
}

// Gives each party that has a table, in turn, the soonest that it can have. `ready` says how soon
// each table is, and the least is the soonest.
pub fn bring_forward(choices: [List<Size>], ready: [Int], edit takers: List<Size?>) {
  proved require ready.size == takers.size and are_in_range(choices, takers.size)
  proved require are_chosen(choices, takers)
  proved require every turn: Size { tables_of(turn, takers) <= 1 }

  // The same parties have a table.
  claim takers.size == old takers.size and are_chosen(choices, takers)
  claim every turn: Size { tables_of(turn, takers) == tables_of(turn, old takers) }

  var allowed: List<List<Size>> = choices
  for turn in 0..choices.size {
    while takers.find(some(turn)) is some(own) {
      allowed[turn] = choices[turn].filter(table => ready[table] < ready[own])
      takers[own] = none
      var tried = Set<Size>()
      if find_table(turn, allowed, edit takers, edit tried) { continue }

      // From now on it may be moved for a later party, but only to a table that's as soon.
      allowed[turn] = choices[turn].filter(table => ready[table] <= ready[own])
      takers[own] = turn
      break
    }
  }
}

// Finds a table for the party whose turn it is. If all of its choices have takers, one of those
// moves to another choice of its own, which may in turn move a third.
fn find_table(
  turn: Size,
  choices: [List<Size>],
  edit takers: List<Size?>,
  edit tried: Set<Size>,
) -> Bool {
  proved require turn < choices.size
    and are_in_range(choices, takers.size)
    and are_chosen(choices, takers)
  proved require every table in tried { table < takers.size and takers[table] is not none }

  claim takers.size == old takers.size and are_chosen(choices, takers)
  claim every table in tried { table < takers.size and takers[table] is not none }
  claim every table in old tried { tried.has(table) and takers[table] == old takers[table] }
  claim every table, taker in old takers { taker is none or takers[table] is not none }

  // This party gains a table, and the others at most change theirs.
  claim if result {
    every other: Size {
      tables_of(other, takers) == tables_of(other, old takers) + if other == turn { 1 } else { 0 }
    }
  }

  // Or else the search has tried all of its choices, and all those of each taker that it met.
  claim if not result { takers == old takers and are_all_tried(choices[turn], tried) }
  claim if not result {
    every table in tried {
      (old tried).has(table) or is_dead_end(table, choices, takers, tried)
    }
  }

  if choices[turn].first_where(table => takers[table] is none) is some(table) {
    takers[table] = turn
    return true
  }

  for at, table in choices[turn] {
    invariant takers == old takers and are_all_tried(choices[turn][..at], tried)
    invariant every other in old tried { tried.has(other) }
    invariant every other in tried { other < takers.size and takers[other] is not none }
    invariant every other in tried {
      (old tried).has(other) or is_dead_end(other, choices, takers, tried)
    }

    if tried.has(table) { continue }
    tried.add(table)
    if takers[table] is some(taker) and find_table(taker, choices, edit takers, edit tried) {
      takers[table] = turn
      return true
    }
  }

  false
}

// The rest of this file is for the claims.

// A party has at most one table, which is among its choices. It only goes without if all of those
// are taken, and no other plan has room for it as well as those ahead of it that have a table.
pub spec fn is_shared_out(choices: [List<Size>], takers: [Size?]) -> Bool {
  are_in_range(choices, takers.size)
    and are_chosen(choices, takers)
    and (every turn: Size { tables_of(turn, takers) <= 1 })
    and every turn in 0..choices.size {
      takers.has(turn) or (are_taken(choices[turn], takers) and cannot_join(turn, choices, takers))
    }
}

pub spec fn are_in_range(choices: [List<Size>], table_count: Int) -> Bool {
  every tables in choices {
    every table in tables { table < table_count }
  }
}

pub spec fn are_chosen(choices: [List<Size>], takers: [Size?]) -> Bool {
  every table, taker in takers {
    if taker is some(turn) { turn < choices.size and choices[turn].has(table) }
  }
}

pub spec fn tables_of(turn: Size, takers: [Size?]) -> Int { takers.count(taker => taker == turn) }

pub spec fn are_taken(tables: [Size], takers: [Size?]) -> Bool {
  every table in tables { takers.get(table) is some(some(_)) }
}

spec fn are_all_tried(tables: [Size], tried: Set<Size>) -> Bool {
  every table in tables { tried.has(table) }
}

spec fn is_dead_end(table: Size, choices: [List<Size>], takers: [Size?], tried: Set<Size>) -> Bool {
  takers.get(table) is some(some(taker))
    and taker < choices.size
    and are_all_tried(choices[taker], tried)
}

pub spec fn cannot_join(turn: Size, choices: [List<Size>], takers: [Size?]) -> Bool {
  every plan: List<Size> { not makes_room(plan, turn, choices, takers) }
}

// A plan has a table for each turn. This one gives a different table, of its own choosing, to this
// party and to each one ahead of it that has a table now.
pub spec fn makes_room(plan: [Size], turn: Size, choices: [List<Size>], takers: [Size?]) -> Bool {
  turn < plan.size and turn < choices.size and every party in 0..=turn {
    if party == turn or takers.has(party) {
      choices[party].has(plan[party]) and every ahead in 0..party {
        if takers.has(ahead) { plan[ahead] != plan[party] }
      }
    }
  }
}

// When a search fails, this party and the takers of the tables that were tried want only those
// tables. That's one more party than there are tables.
proof fn too_few_tables(
  plan: [Size],
  turn: Size,
  choices: [List<Size>],
  takers: [Size?],
  tried: Set<Size>,
) {
  require turn < choices.size and are_all_tried(choices[turn], tried)
  require every table in tried { is_dead_end(table, choices, takers, tried) }
  require every other: Size {
    tables_of(other, takers) <= if other < turn { 1 } else { 0 }
  }

  claim not makes_room(plan, turn, choices, takers)

  if makes_room(plan, turn, choices, takers) {
    tables = range_list(0, takers.size).filter(table => tried.has(table))
    rivals = tables.map(table => takers[table] else turn) + [turn]
    prove every table in tables {
      takers[table] is some(rival) and rival < turn and takers.has(rival)
    }

    prove every a in tables {
      every b in tables { a == b or takers[a] != takers[b] }
    }

    prove rivals.all_distinct(rival => rival)
    prove every rival in rivals {
      0 <= rival <= turn and (rival == turn or takers.has(rival)) and tried.has(plan[rival])
    }

    wanted = rivals.map(rival => Int(plan.get(rival) else 0))
    prove every a in rivals {
      every b in rivals { a == b or plan[a] != plan[b] }
    }

    prove wanted.all_distinct(table => table)
    prove every table in 0..takers.size {
      range_list(0, takers.size)[table] == table and (not tried.has(table) or tables.has(table))
    }

    prove every rival in rivals { plan[rival] < takers.size and tables.has(plan[rival]) }
    prove every table in wanted { tables.has(table) }
    pigeonhole(wanted, table => table, tables)
  }
}
