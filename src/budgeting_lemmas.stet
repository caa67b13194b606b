// Why the headers that keep every listed cookie, and those that lose them all, tell what any other
// choice would come to.

part of budgeting

// The arguments of one call of `headers_within_budget`, with a clear for each listed cookie. Only
// proofs make one.
pub data Call {
  changes: List<Change>,
  clears: List<Change>,
  incoming: Incoming,
  now: Moment,
  size_limit: Int,
}

// The most items that a list can hold. A proof's lists have no such limit, so a lemma has to say
// that one fits before it gives it to `headers`.
const max_list_size = 1 << 48

// What `headers` writes for the changes and then the added ones, if it returns.
pub spec fn Call.spec_headers(self, added: [Change]) -> [Text]? {
  if @changes.size + added.size <= max_list_size
      and headers(@changes + added, @incoming, @now, @size_limit) returns lines {
    return lines
  }

  none
}

pub spec fn Call.spec_refuses(self, added: [Change]) -> Bool {
  @changes.size + added.size <= max_list_size
    and headers(@changes + added, @incoming, @now, @size_limit) fails _
}

// Whether this is the last change to its cookie.
spec fn spec_is_a_last(change: Change, changes: [Change]) -> Bool {
  any at, other in changes { rules.is_last(changes, at) and other == change }
}

proof fn stays_last(change: Change, earlier: [Change], later: [Change]) {
  require spec_is_a_last(change, later)
  claim spec_is_a_last(change, earlier + later)
}

// Each cookie's last change has already been accepted, by one of the two earlier calls.
proof fn fewer_clears_succeed(call: Call, chosen: [Change]) {
  require call.spec_headers([]) is not none, call.spec_headers(call.clears) is not none
  require every change in chosen { spec_is_a_last(change, call.clears) }
  claim not call.spec_refuses(chosen)
}

spec fn spec_saved_by(losses: [Loss]) -> Int { losses.sum(loss => loss.saving) }

// A footprint counts a separator for each part, and the header's last part has none.
spec fn spec_is_over(footprint: Int, budget: Int) -> Bool { max(footprint - "; ".size, 0) > budget }

spec fn spec_names_differ(losses: [Loss]) -> Bool {
  every at in 0..losses.size {
    every earlier in 0..at {
      losses[earlier].clear.cookie().name != losses[at].clear.cookie().name
    }
  }
}

spec fn spec_saves(loss: Loss, before: [Text], after: [Text], incoming: Incoming) -> Bool {
  cookie = loss.clear.cookie()
  loss.saving
    == budget_rules.growth_of(cookie, before, incoming)
      - budget_rules.growth_of(cookie, after, incoming)
}

// Whether each loss is the last clear of a different cookie, with the right saving.
spec fn spec_are_measured(
  losses: [Loss],
  clears: [Change],
  before: [Text],
  after: [Text],
  incoming: Incoming,
) -> Bool {
  spec_names_differ(losses) and every loss in losses {
    spec_is_a_last(loss.clear, clears) and spec_saves(loss, before, after, incoming)
  }
}

spec fn spec_is_lost(cookie: Cookie, losses: [Loss]) -> Bool {
  any loss in losses { loss.clear.cookie().name == cookie.name }
}

spec fn spec_are_all_lost(clears: [Change], losses: [Loss]) -> Bool {
  every clear in clears { spec_is_lost(clear.cookie(), losses) }
}

spec fn spec_are_owned(lines: [Text], changes: [Change]) -> Bool {
  every line in lines {
    any change in changes { rules.belongs_to(line, change.cookie()) }
  }
}

// Taking one cookie's headers away takes its growth away, and leaves the other cookies' alone.
proof fn set_aside(cookie: Cookie, lines: [Text], incoming: Incoming) {
  spec rest = budget_rules.apart_from(cookie, lines)

  claim budget_rules.growth(lines, incoming)
    == budget_rules.growth(rest, incoming) + budget_rules.growth_of(cookie, lines, incoming)
  claim every other: Cookie {
    rules.lines_for(rest, other)
      == if other.name == cookie.name { [] } else { rules.lines_for(lines, other) }
  }

  prove every other: Cookie {
    rules.lines_for(rest, other)
      == if other.name == cookie.name { [] } else { rules.lines_for(lines, other) }
  } by {
    leaves_others(cookie, other, lines)
  }
}

proof fn leaves_others(cookie: Cookie, other: Cookie, lines: [Text]) {
  claim rules.lines_for(budget_rules.apart_from(cookie, lines), other)
    == if other.name == cookie.name { [] } else { rules.lines_for(lines, other) }

  if lines.last() is some(line) {
    leaves_others(cookie, other, lines[..lines.size - 1])
    if rules.belongs_to(line, cookie) and rules.belongs_to(line, other) {
      rules.has_one_owner(line, cookie, other)
    }
  }
}

// Headers with no name in common never compete for a sent pair.
proof fn growths_add_up(a: [Text], b: [Text], incoming: Incoming) {
  require every line in b { not budget_rules.has_name(a, header.spec_line_name(line)) }
  claim budget_rules.growth(a + b, incoming)
    == budget_rules.growth(a, incoming) + budget_rules.growth(b, incoming)

  if not b.is_empty() { growths_add_up(a, b[..b.size - 1], incoming) }
}

// The order of different cookies' headers makes no difference.
proof fn grow_alike(a: [Text], b: [Text], owners: [Change], incoming: Incoming) {
  require spec_are_owned(a, owners), spec_are_owned(b, owners)
  require every cookie: Cookie { rules.lines_for(a, cookie) == rules.lines_for(b, cookie) }
  claim budget_rules.growth(a, incoming) == budget_rules.growth(b, incoming)
  decreases owners.size

  if owners.last() is some(last) {
    cookie = last.cookie()
    set_aside(cookie, a, incoming)
    set_aside(cookie, b, incoming)
    grow_alike(
      budget_rules.apart_from(cookie, a),
      budget_rules.apart_from(cookie, b),
      owners[..owners.size - 1],
      incoming,
    )
  }
}

// If only the lost cookies' headers differ, the growths differ by what those save.
proof fn differ_by(losses: [Loss], a: [Text], b: [Text], owners: [Change], incoming: Incoming) {
  require spec_are_owned(a, owners), spec_are_owned(b, owners)
  require spec_names_differ(losses), every loss in losses { spec_saves(loss, a, b, incoming) }
  require every cookie: Cookie {
    spec_is_lost(cookie, losses) or rules.lines_for(a, cookie) == rules.lines_for(b, cookie)
  }

  claim budget_rules.growth(a, incoming) == budget_rules.growth(b, incoming) + spec_saved_by(losses)
  decreases losses.size

  if losses.last() is some(last) {
    cookie = last.clear.cookie()
    set_aside(cookie, a, incoming)
    set_aside(cookie, b, incoming)
    differ_by(
      losses[..losses.size - 1],
      budget_rules.apart_from(cookie, a),
      budget_rules.apart_from(cookie, b),
      owners,
      incoming,
    )
  } else {
    grow_alike(a, b, owners, incoming)
  }
}

// A cookie that's changed has a last change.
proof fn has_a_last(changes: [Change], at: Int) {
  require 0 <= at < changes.size

  spec name = changes[at].cookie().name

  claim any last, change in changes {
    rules.is_last(changes, last) and change.cookie().name == name
  }

  if changes.find_last_where(change => change.cookie().name == name) is some(last) {
    prove rules.is_last(changes, last)
  }
}

// A cookie's last change decides its headers, whatever the other changes are.
proof fn last_change_decides(
  change: Change,
  a: [Change],
  b: [Change],
  incoming: Incoming,
  now: Moment,
  size_limit: Int,
) {
  require spec_is_a_last(change, a), spec_is_a_last(change, b)
  claim if headers(a, incoming, now, size_limit) returns first
      and headers(b, incoming, now, size_limit) returns second {
    rules.lines_for(first, change.cookie()) == rules.lines_for(second, change.cookie())
  }
}

// Changes to other cookies don't alter a cookie's headers.
proof fn is_unaffected(cookie: Cookie, call: Call, added: [Change], before: [Text], after: [Text]) {
  spec changes = call.changes

  require call.spec_headers([]) == some(before), call.spec_headers(added) == some(after)
  require every change in added { change.cookie().name != cookie.name }

  claim rules.lines_for(before, cookie) == rules.lines_for(after, cookie)

  if changes.find_last_where(change => change.cookie().name == cookie.name) is some(last) {
    goes_by_name(before, cookie, changes[last].cookie())
    goes_by_name(after, cookie, changes[last].cookie())
  } else {
    prove every line: Text, other: Cookie {
      if rules.belongs_to(line, cookie) and rules.belongs_to(line, other) {
        cookie.name == other.name
      }
    } by {
      rules.has_one_owner(line, cookie, other)
    }
  }
}

proof fn goes_by_name(lines: [Text], a: Cookie, b: Cookie) {
  require a.name == b.name
  claim rules.lines_for(lines, a) == rules.lines_for(lines, b)
}

// Whether the losses save just what they say, and sparing one gives that back.
spec fn spec_save_as_measured(
  losses: [Loss],
  before: [Text],
  after: [Text],
  incoming: Incoming,
) -> Bool {
  growth = budget_rules.growth(after, incoming)
  budget_rules.growth(before, incoming) == growth + spec_saved_by(losses) and every loss in losses {
    every cookie: Cookie {
      if cookie.name == loss.clear.cookie().name {
        budget_rules.growth(budget_rules.sparing(cookie, after, before), incoming)
          == growth + loss.saving
      }
    }
  }
}

// Adding the clears of some losses saves what was measured with all of them.
proof fn savings_add_up(
  call: Call,
  losses: [Loss],
  chosen: [Change],
  keeping_all: [Text],
  losing_all: [Text],
  written: [Text],
) {
  spec (changes, clears) = (call.changes, call.clears)
  spec (incoming, now, size_limit) = (call.incoming, call.now, call.size_limit)

  require call.spec_headers([]) == some(keeping_all), call.spec_headers(clears) == some(losing_all)
  require call.spec_headers(chosen) == some(written)
  require spec_are_measured(losses, clears, keeping_all, losing_all, incoming)
  require every loss in losses { spec_is_a_last(loss.clear, chosen) }
  require spec_are_all_lost(chosen, losses)

  claim spec_save_as_measured(losses, keeping_all, written, incoming)

  prove every loss in losses {
    rules.lines_for(written, loss.clear.cookie())
      == rules.lines_for(losing_all, loss.clear.cookie())
  } by {
    // This clear is the cookie's last change when every listed cookie is lost.
    stays_last(loss.clear, changes, clears)

    // It's also the last when just the chosen ones are.
    stays_last(loss.clear, changes, chosen)
    last_change_decides(loss.clear, changes + clears, changes + chosen, incoming, now, size_limit)
  }

  prove every cookie: Cookie {
    if not spec_is_lost(cookie, losses) {
      rules.lines_for(keeping_all, cookie) == rules.lines_for(written, cookie)
    }
  } by {
    is_unaffected(cookie, call, chosen, keeping_all, written)
  }

  differ_by(losses, keeping_all, written, changes + chosen, incoming)
  prove every loss in losses {
    every cookie: Cookie {
      if cookie.name == loss.clear.cookie().name {
        budget_rules.growth(budget_rules.sparing(cookie, written, keeping_all), incoming)
          == budget_rules.growth(written, incoming) + loss.saving
      }
    }
  } by {
    set_aside(cookie, written, incoming)
    growths_add_up(
      budget_rules.apart_from(cookie, written),
      rules.lines_for(keeping_all, cookie),
      incoming,
    )
    goes_by_name(written, cookie, loss.clear.cookie())
    goes_by_name(keeping_all, cookie, loss.clear.cookie())
  }
}

// The chosen clears are accepted, and the savings add up to the real difference, both for the
// chosen losses and for all of them.
pub proof fn choice_adds_up(call: Call, losses: [Loss], needed: [Loss], chosen: [Change]) {
  spec keeping_all = call.spec_headers([]) else []
  spec losing_all = call.spec_headers(call.clears) else []

  require call.spec_headers([]) is not none, call.spec_headers(call.clears) is not none
  require spec_are_measured(losses, call.clears, keeping_all, losing_all, call.incoming)
  require spec_are_all_lost(call.clears, losses)
  require spec_names_differ(needed), every loss in needed { losses.has(loss) }
  require chosen == needed.map(loss => loss.clear)

  claim not call.spec_refuses(chosen)
  claim spec_save_as_measured(losses, keeping_all, losing_all, call.incoming)
  claim if call.spec_headers(chosen) is some(written) {
    spec_save_as_measured(needed, keeping_all, written, call.incoming)
  }

  fewer_clears_succeed(call, chosen)
  savings_add_up(call, losses, call.clears, keeping_all, losing_all, losing_all)
  if call.spec_headers(chosen) is some(written) {
    savings_add_up(call, needed, chosen, keeping_all, losing_all, written)
  }
}
