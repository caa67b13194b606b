// Keeps the next request's Cookie header within a budget.

part budgeting_lemmas

import ../cookieheaders
import ./budget_rules
import ./declaration { Cookie }
import ./header
import ./pieces
import ./request { Incoming, header_size }
import ./response { Change, ChangeError }
import ./rules

pub data Budgeted {
  headers: List<Text>,
  // The names of the expendable cookies that were cleared to make room, in the order listed.
  given_up: List<Text>,
  // The size of the next Cookie header, as far as this request can tell.
  expected_size: Int,
}

// What some headers add to the next request's footprint, net of what they remove. No machine could
// hold enough to leave this range.
type Growth = Int where -(1 << 56) <= it <= 1 << 56

// Giving up one cookie, and how much smaller that would make the next request's footprint.
data Loss { clear: Change, saving: Int }

pub fn headers(
  changes: [Change],
  incoming: Incoming,
  now: Moment,
  budget: Int,
  expendable: [Cookie],
  size_limit: Int,
) -> Budgeted fails ChangeError {
  claim if succeeds {
    result.expected_size == budget_rules.expected_size(result.headers, incoming)
  }

  claim if succeeds {
    budget_rules.is_allowed(result.expected_size, budget, incoming)
  }

  claim if succeeds {
    any all: List<Change> {
      budget_rules.adds_clears(all, changes, result.given_up, expendable)
        and cookieheaders.headers(all, incoming, now, size_limit) returns lines
        and lines == result.headers
    }
  }

  claim if succeeds
      and cookieheaders.headers(changes, incoming, now, size_limit) returns unbudgeted
      and budget_rules.expected_size(unbudgeted, incoming) <= budget {
    result.headers == unbudgeted and result.given_up.is_empty()
  }

  claim if cookieheaders.headers(changes, incoming, now, size_limit) fails error { fails error }
  claim every all: List<Change> {
    if budget_rules.clears_list(all, changes, expendable)
        and cookieheaders.headers(changes, incoming, now, size_limit) returns _ {
      if cookieheaders.headers(all, incoming, now, size_limit) fails error {
        fails error
      } else if fails refusal {
        budget_rules.is_overrun(refusal, changes, incoming, budget, expendable)
      }
    }
  }

  claim if succeeds
      and cookieheaders.headers(changes, incoming, now, size_limit) returns unbudgeted {
    every cookie in expendable {
      if result.given_up.has(cookie.name) {
        budget_rules.expected_size(
          budget_rules.sparing(cookie, result.headers, unbudgeted),
          incoming,
        ) > budget
      }
    }
  }

  claim every all: List<Change> {
    if budget_rules.clears_list(all, changes, expendable)
        and cookieheaders.headers(changes, incoming, now, size_limit) returns _
        and cookieheaders.headers(all, incoming, now, size_limit) returns lines
        and budget_rules.is_allowed(budget_rules.expected_size(lines, incoming), budget, incoming) {
      succeeds
    }
  }

  keeping_all = cookieheaders.headers(changes, incoming, now, size_limit)

  // This runs even with room to spare, so that a mistake in the list shows on every request.
  clears = expendable.map(cookie => Change.clear(cookie))
  losing_all = cookieheaders.headers(changes + clears, incoming, now, size_limit)

  // No two cookies share a header, so what one loss saves doesn't depend on the others.
  if_kept = Growths.of(keeping_all, incoming)
  if_lost = Growths.of(losing_all, incoming)

  // A cookie that's listed twice keeps its first place, but its last spelling, which is the one
  // that was just checked against the limit.
  losses = response.combine(clears)
    .map(clear => Loss { clear, saving: if_kept.get(clear.cookie()) - if_lost.get(clear.cookie()) })

  needed = choose(losses, next_footprint(keeping_all, incoming), budget)
  chosen = needed.map(loss => loss.clear)
  proof fewer_clears_succeed(changes, clears, chosen, incoming, now, size_limit)
  written = cookieheaders.headers(changes + chosen, incoming, now, size_limit)
  size = Int(header_size(next_footprint(written, incoming)))

  // The savings add up to the real difference, both for the chosen losses and for all of them.
  prove every at, clear in clears { spec_is_lost(clear.cookie(), losses) } by {
    has_a_last(clears, at)
  }

  prove spec_are_measured(losses, clears, keeping_all, losing_all, incoming)
  proof savings_add_up(
    changes, clears, needed, chosen, keeping_all, losing_all, written, incoming, now, size_limit,
  )
  proof savings_add_up(
    changes, clears, losses, clears, keeping_all, losing_all, losing_all, incoming, now, size_limit,
  )

  // A visitor who is already over the budget has to be able to sign out.
  if size > budget and size > header_size(incoming.footprint) {
    fail ChangeError { name: most_grown(changes, expendable, if_kept), reason: :over_budget(size) }
  }

  given_up = chosen.map(clear => clear.cookie().name)
  Budgeted { headers: written, given_up, expected_size: size }
}

// Picks the losses that bring a footprint within the budget, or all that help if that can't be
// done.
fn choose(losses: [Loss], footprint: i128, budget: Int) -> List<Loss> {
  claim every loss in result { losses.has(loss) }
  claim if header_size(footprint) <= budget { result.is_empty() }
  claim if spec_names_differ(losses) { spec_names_differ(result) }
  claim every loss in result {
    spec_is_over(footprint - spec_saved_by(result) + loss.saving, budget)
  }

  claim if spec_is_over(footprint - spec_saved_by(result), budget) {
    spec_saved_by(result) >= spec_saved_by(losses)
  }

  var taken = List<Loss>(), left = footprint
  for at, loss in losses {
    invariant every other in taken { losses[..at].has(other) and other.saving > 0 }
    invariant if spec_names_differ(losses) { spec_names_differ(taken) }
    invariant left == footprint - spec_saved_by(taken)
    invariant if spec_is_over(left, budget) { spec_saved_by(taken) >= spec_saved_by(losses[..at]) }

    if header_size(left) > budget and loss.saving > 0 {
      taken.push(loss)
      left -= loss.saving
    }
  }

  // A later loss may have made room for an earlier one. The most valuable get it first.
  var needed = List<Loss>()
  for at, loss in reverse taken {
    invariant every other in needed {
      taken[at..].has(other) and spec_is_over(left + other.saving, budget)
    }

    invariant if spec_names_differ(taken) { spec_names_differ(needed) }
    invariant left == footprint - spec_saved_by(taken[..at]) - spec_saved_by(needed)
    invariant if spec_is_over(left, budget) { left == footprint - spec_saved_by(taken) }

    if header_size(left + loss.saving) <= budget { left += loss.saving } else { needed.push(loss) }
  }

  needed.reversed()
}

// Names the changed cookie that adds the most and isn't expendable, or the first of several.
fn most_grown(changes: [Change], expendable: [Cookie], growths: Growths) -> Text {
  listed = Set.of(expendable.map(cookie => cookie.name))
  essential = changes.map(change => change.cookie()).filter(cookie => not listed.has(cookie.name))
  cookie = essential.max_by(cookie => growths.get(cookie))
    else panic("an expendable cookie that grew would have been given up")
  cookie.name
}

fn next_footprint(lines: [Text], incoming: Incoming) -> Int {
  incoming.footprint + growth(lines, incoming)
}

// The growth of each cookie that has headers, with its pieces.
data Growths { by_name: Map<Text, Growth> }

fn Growths.of(lines: [Text], incoming: Incoming) -> Growths {
  claim every cookie: Cookie {
    result.get(cookie) == budget_rules.growth_of(cookie, lines, incoming)
  }

  groups = lines.group_by(line => "{pieces.owner(header.line_name(line))}")
  prove every cookie: Cookie {
    (groups.get(cookie.name) else []) == rules.lines_for(lines, cookie)
  }

  var by_name = Map<Text, Growth>()
  for name, own in groups {
    invariant every other, _ in by_name { groups.has(other) }
    invariant every other, group in groups {
      _rest.has(other) or by_name.get(other) == budget_rules.growth(group, incoming)
    }

    by_name[name] = growth(own, incoming)
  }

  Growths { by_name }
}

fn Growths.get(self, cookie: Cookie) -> Growth { @by_name.get(cookie.name) else 0 }

// Each header removes the shortest pair of its name that an earlier header hasn't removed.
fn growth(lines: [Text], incoming: Incoming) -> Growth {
  claim result == budget_rules.growth(lines, incoming)

  var total: i128 = 0, seen = Set<Text>()
  for at, line in lines {
    invariant total == budget_rules.growth(lines[..at], incoming)
    invariant every other: Text { seen.has(other) == budget_rules.has_name(lines[..at], other) }

    name = header.line_name(line)
    shortest = incoming.shortest(name)
    total -= if seen.add(name) { shortest.first } else { shortest.second }
    if header.pair_set_by(line) is some(pair) { total += request.part_footprint(pair) }
  }

  Growth.of(total) else panic("the request and the headers fit in memory")
}
