// Why the headers that keep every listed cookie, and those that lose them all, tell what any other
// choice would come to.

part of budgeting

// Whether each chosen change is the last to its cookie among `clears`.
spec fn is_choice(chosen: [Change], clears: [Change]) -> Bool {
  every change in chosen {
    any at, clear in clears { rules.is_last(clears, at) and clear == change }
  }
}

spec fn is_a_last(change: Change, changes: [Change]) -> Bool {
  any at, other in changes { rules.is_last(changes, at) and other == change }
}

proof fn stays_last(change: Change, earlier: [Change], later: [Change]) {
  require is_a_last(change, later)
  claim is_a_last(change, earlier + later)

  prove every at, other in later {
    if rules.is_last(later, at) {
      rules.is_last(earlier + later, earlier.size + at)
        and (earlier + later)[earlier.size + at] == other
    }
  }
}

proof fn fewer_clears_succeed(
  changes: [Change],
  clears: [Change],
  chosen: [Change],
  incoming: Incoming,
  now: Moment,
  size_limit: Int,
) {
  require changes.size + clears.size <= 1 << 48
  require response.headers(changes, incoming, now, size_limit) returns _
  require response.headers(changes + clears, incoming, now, size_limit) returns _
  require is_choice(chosen, clears)
  claim if changes.size + chosen.size <= 1 << 48 {
    not (response.headers(changes + chosen, incoming, now, size_limit) fails _)
  }

  all = changes + chosen
  prove every change in chosen { is_a_last(change, changes + clears) } by {
    stays_last(change, changes, clears)
  }

  prove every change in all { (changes + clears).has(change) }
  prove rules.all_agree(all)
  prove every at, change in all {
    if rules.is_last(all, at) {
      is_a_last(change, changes) or is_a_last(change, changes + clears)
    }
  }
}
