// Keeps the next request's Cookie header within a budget.

import ./header
import ./pieces
import ./request { Incoming, header_size }
import ./response { Change, ChangeError }

pub data Budgeted {
  headers: List<Text>,
  // The size of the next Cookie header, as far as this request can tell.
  expected_size: Int,
}

// What some headers add to the next request's footprint, net of what they remove. No machine could
// hold enough to leave this range.
type Growth = Int where -(1 << 56) <= it <= 1 << 56

pub fn headers(
  changes: [Change],
  incoming: Incoming,
  now: Moment,
  budget: Int,
  size_limit: Int,
) -> Budgeted fails ChangeError {
  planned = response.headers(changes, incoming, now, size_limit)
  size = expected_size(planned, incoming)

  // A visitor who is already over the budget has to be able to sign out.
  if size > budget and size > header_size(incoming.footprint) {
    name = most_grown(changes, growth_by_cookie(planned, incoming))
    fail ChangeError { name, reason: :over_budget(size) }
  }

  Budgeted { headers: planned, expected_size: size }
}

// Names the changed cookie that adds the most, or the first of several.
fn most_grown(changes: [Change], growths: Map<Text, Growth>) -> Text {
  change = changes.max_by(change => growths.get(change.cookie().name) else 0)
    else panic("only a change can make a request grow")
  change.cookie().name
}

fn expected_size(lines: [Text], incoming: Incoming) -> Int {
  Int(header_size(incoming.footprint + growth(lines, incoming)))
}

// A cookie's pieces count under its own name. One with no headers is left out.
fn growth_by_cookie(lines: [Text], incoming: Incoming) -> Map<Text, Growth> {
  var growths = Map<Text, Growth>()
  for name, own in lines.group_by(line => "{pieces.owner(header.name_of(line))}") {
    growths[name] = growth(own, incoming)
  }

  growths
}

// No name gets two headers, so each can remove the shortest pair of its own.
fn growth(lines: [Text], incoming: Incoming) -> Growth {
  var total: i128 = 0
  for line in lines {
    total -= incoming.least_footprint(header.name_of(line))
    if header.pair_set_by(line) is some(pair) { total += request.footprint_of(pair) }
  }

  Growth.of(total) else panic("the request and the headers fit in memory")
}
