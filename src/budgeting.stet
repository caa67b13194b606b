// Works out which cookies to give up, to keep the next request's Cookie header within a budget.

part budgeting_lemmas

import ../cookieheaders { headers }
import ./budget_rules
import ./declaration { Cookie }
import ./header
import ./pieces
import ./request { Incoming, header_size }
import ./response { Change }
import ./rules

pub data Budgeted {
  headers: List<Text>,
  // The names of the expendable cookies that were cleared to make room, in the order listed.
  given_up: List<Text>,
  // The size of the next Cookie header, as far as this request can tell.
  expected_size: Int,
}

// What some headers add to the next request's footprint, net of what they remove. No machine could
// hold enough to leave this range.
type Growth = Int where -(1 << 56) <= it <= 1 << 56

// Giving up one cookie, and how much smaller that would make the next request's footprint.
pub data Loss { clear: Change, saving: Int }

// What a budget has to choose from.
pub type Options {
  // The cookies that could be given up, in the order listed.
  pub readonly losses: List<Loss>,
  // The next request's footprint if none is, and what each cookie adds to it.
  footprint: Int,
  if_kept: Growths,
}

// Compares the headers that keep every listed cookie with those that end with all of these clears.
pub fn Options.weigh(
  clears: [Change],
  keeping_all: [Text],
  losing_all: [Text],
  incoming: Incoming,
) -> Options {
  claim if succeeds {
    spec_are_measured(result.losses, clears, keeping_all, losing_all, incoming)
  }

  claim if succeeds { spec_are_all_lost(clears, result.losses) }
  claim if succeeds {
    result.footprint == incoming.footprint + budget_rules.growth(keeping_all, incoming)
  }

  // No two cookies share a header, so what one loss saves doesn't depend on the others.
  if_kept = Growths.of(keeping_all, incoming)
  if_lost = Growths.of(losing_all, incoming)

  // A cookie that's listed twice keeps its first place, but its last spelling, which is the one
  // that was checked against the limit.
  losses = response.combine(clears)
    .map(clear => Loss { clear, saving: if_kept.get(clear.cookie()) - if_lost.get(clear.cookie()) })

  prove every at, clear in clears { spec_is_lost(clear.cookie(), losses) } by {
    has_a_last(clears, at)
  }

  Options { losses, footprint: next_footprint(keeping_all, incoming), if_kept }
}

// Picks the losses that bring the next request within the budget, or all that help if that can't be
// done.
pub fn Options.choose(self, budget: Int) -> List<Loss> {
  claim every loss in result { @losses.has(loss) }
  claim if header_size(@footprint) <= budget { result.is_empty() }
  claim if spec_names_differ(@losses) { spec_names_differ(result) }
  claim every loss in result {
    spec_is_over(@footprint - spec_saved_by(result) + loss.saving, budget)
  }

  claim if spec_is_over(@footprint - spec_saved_by(result), budget) {
    spec_saved_by(result) >= spec_saved_by(@losses)
  }

  var taken = List<Loss>(), left: i128 = @footprint
  for at, loss in @losses {
    invariant every other in taken { @losses[..at].has(other) and other.saving > 0 }
    invariant if spec_names_differ(@losses) { spec_names_differ(taken) }
    invariant left == @footprint - spec_saved_by(taken)
    invariant if spec_is_over(left, budget) { spec_saved_by(taken) >= spec_saved_by(@losses[..at]) }

    if header_size(left) > budget and loss.saving > 0 {
      taken.push(loss)
      left -= loss.saving
    }
  }

  // A later loss may have made room for an earlier one. The most valuable get it first.
  var needed = List<Loss>()
  for at, loss in reverse taken {
    invariant every other in needed {
      taken[at..].has(other) and spec_is_over(left + other.saving, budget)
    }

    invariant if spec_names_differ(taken) { spec_names_differ(needed) }
    invariant left == @footprint - spec_saved_by(taken[..at]) - spec_saved_by(needed)
    invariant if spec_is_over(left, budget) { left == @footprint - spec_saved_by(taken) }

    if header_size(left + loss.saving) <= budget { left += loss.saving } else { needed.push(loss) }
  }

  needed.reversed()
}

// Names the changed cookie that adds the most and isn't expendable, or the first of several.
pub fn Options.most_grown(self, changes: [Change], expendable: [Cookie]) -> Text {
  listed = Set.of(expendable.map(cookie => cookie.name))
  essential = changes.map(change => change.cookie()).filter(cookie => not listed.has(cookie.name))
  cookie = essential.max_by(cookie => @if_kept.get(cookie))
    else panic("an expendable cookie that grew would have been given up")
  cookie.name
}

// The size of the next Cookie header, once a browser has taken these headers.
pub fn expected_size(lines: [Text], incoming: Incoming) -> Int {
  claim result == budget_rules.expected_size(lines, incoming)

  Int(header_size(next_footprint(lines, incoming)))
}

fn next_footprint(lines: [Text], incoming: Incoming) -> Int {
  incoming.footprint + growth(lines, incoming)
}

// The growth of each cookie that has headers, with its pieces.
data Growths { by_name: Map<Text, Growth> }

fn Growths.of(lines: [Text], incoming: Incoming) -> Growths {
  claim every cookie: Cookie {
    result.get(cookie) == budget_rules.growth_of(cookie, lines, incoming)
  }

  groups = lines.group_by(line => "{pieces.owner(header.line_name(line))}")
  prove every cookie: Cookie {
    (groups.get(cookie.name) else []) == rules.lines_for(lines, cookie)
  }

  var by_name = Map<Text, Growth>()
  for name, own in groups {
    invariant every other, _ in by_name { groups.has(other) }
    invariant every other, group in groups {
      _rest.has(other) or by_name.get(other) == budget_rules.growth(group, incoming)
    }

    by_name[name] = growth(own, incoming)
  }

  Growths { by_name }
}

fn Growths.get(self, cookie: Cookie) -> Growth { @by_name.get(cookie.name) else 0 }

// Each header removes the shortest pair of its name that an earlier header hasn't removed.
fn growth(lines: [Text], incoming: Incoming) -> Growth {
  claim result == budget_rules.growth(lines, incoming)

  var total: i128 = 0, seen = Set<Text>()
  for at, line in lines {
    invariant total == budget_rules.growth(lines[..at], incoming)
    invariant every other: Text { seen.has(other) == budget_rules.has_name(lines[..at], other) }

    name = header.line_name(line)
    shortest = incoming.shortest(name)
    total -= if seen.add(name) { shortest.first } else { shortest.second }
    if header.pair_set_by(line) is some(pair) { total += request.part_footprint(pair) }
  }

  Growth.of(total) else panic("the request and the headers fit in memory")
}
