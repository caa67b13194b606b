// What a budgeted answer has to say. Only claims use these terms.

import ./declaration { Cookie }
import ./header { spec_is_deletion, spec_line_content, spec_line_name }
import ./request { Incoming }
import ./response { Change, ChangeError }
import ./rules

// The size of the next Cookie header, once a browser has taken these headers.
pub spec fn expected_size(lines: [Text], incoming: Incoming) -> Int {
  max(incoming.footprint + growth(lines, incoming) - "; ".size, 0)
}

// Each header removes the shortest pair that its name has left, and adds the pair that it sets.
pub spec fn growth(lines: [Text], incoming: Incoming) -> Int {
  line = lines.last() else return 0
  earlier = lines[..lines.size - 1]
  growth(earlier, incoming) + growth_from(line, has_name(earlier, spec_line_name(line)), incoming)
}

pub spec fn has_name(lines: [Text], name: [u8]) -> Bool {
  any line in lines { spec_line_name(line) == name }
}

pub spec fn growth_from(line: [u8], is_second: Bool, incoming: Incoming) -> Int {
  opaque
  added = if spec_is_deletion(line) {
    0
  } else {
    (spec_line_name(line) + "=" + spec_line_content(line) + "; ").size
  }

  shortest = incoming.spec_shortest(spec_line_name(line))
  added - if is_second { shortest.second } else { shortest.first }
}

pub spec fn growth_of(cookie: Cookie, lines: [Text], incoming: Incoming) -> Int {
  growth(rules.lines_for(lines, cookie), incoming)
}

// The headers, but with one cookie's put back as they'd be without a budget.
pub spec fn sparing(cookie: Cookie, lines: [Text], unbudgeted: [Text]) -> [Text] {
  apart_from(cookie, lines) + rules.lines_for(unbudgeted, cookie)
}

pub spec fn apart_from(cookie: Cookie, lines: [Text]) -> [Text] {
  lines.filter(line => not rules.belongs_to(line, cookie))
}

// Whether a size is within the budget, or no larger than the request's.
pub spec fn is_allowed(size: Int, budget: Int, incoming: Incoming) -> Bool {
  size <= budget or size <= expected_size([], incoming)
}

// Whether `all` is the changes, and then a clear of a listed cookie for each name that's given up.
pub spec fn adds_clears(
  all: [Change],
  changes: [Change],
  given_up: [Text],
  expendable: [Cookie],
) -> Bool {
  all.size == changes.size + given_up.size
    and all[..changes.size] == changes
    and every at, name in given_up {
      all[changes.size + at] is :clear(cookie) and cookie.name == name and expendable.has(cookie)
    }
}

// Whether `all` is the changes, and then a clear of every listed cookie.
pub spec fn clears_list(all: [Change], changes: [Change], expendable: [Cookie]) -> Bool {
  all == changes + expendable.map(cookie => Change.clear(cookie))
}

// Whether the error holds a size that isn't allowed, and names a changed cookie that isn't listed.
pub spec fn is_overrun(
  error: ChangeError,
  changes: [Change],
  incoming: Incoming,
  budget: Int,
  expendable: [Cookie],
) -> Bool {
  error.reason is :over_budget(size)
    and not is_allowed(size, budget, incoming)
    and (any change in changes { change.cookie().name == error.name })
    and every cookie in expendable { cookie.name != error.name }
}
