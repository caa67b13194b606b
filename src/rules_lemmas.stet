// What follows from the terms in rules.stet.

part of rules

// A header for one cookie never touches another, nor another's piece.
pub proof fn has_one_owner(line: Str, a: Cookie, b: Cookie) {
  require belongs_to(line, a), belongs_to(line, b)
  claim a.name == b.name

  prove every n: Int {
    if n >= 1 { a.name != b.name + pieces.spec_suffix(n) }
  } by {
    pieces.is_no_piece(a.name, b.name, n)
  }

  prove every n: Int {
    if n >= 1 { b.name != a.name + pieces.spec_suffix(n) }
  } by {
    pieces.is_no_piece(b.name, a.name, n)
  }
}

// Adding one cookie's headers changes no other cookie's.
pub proof fn adds_to_one_cookie(earlier: [Text], added: [Text], owner: Cookie, cookie: Cookie) {
  require every line in added { belongs_to(line, owner) }
  claim if cookie.name == owner.name {
    lines_for(earlier + added, cookie) == lines_for(earlier, cookie) + added
  } else {
    lines_for(earlier + added, cookie) == lines_for(earlier, cookie)
  }

  prove every line in added {
    if belongs_to(line, cookie) { cookie.name == owner.name }
  } by {
    has_one_owner(line, cookie, owner)
  }
}

pub proof fn adds_no_other_repeat(
  earlier: [Text],
  added: [Text],
  change: Change,
  changes: [Change],
) {
  require changes.has(change)
  require only_moves_repeat(earlier, changes), lines_for(earlier, change.cookie()).is_empty()
  require only_moves_repeat(added, [change])
  require every line in added { belongs_to(line, change.cookie()) }
  claim only_moves_repeat(earlier + added, changes)
}

// The declaration and the request decide which headers a clear has.
pub proof fn includes_former_clear(
  lines: [Text],
  deletions: [Text],
  change: Change,
  former: Cookie,
  incoming: Incoming,
  now: Moment,
) {
  require change.cookie().former() == former
  require carries_out(lines, change, incoming, now)
  require carries_out(deletions, :clear(former), incoming, now)
  claim every deletion in deletions { lines.has(deletion) }
}

// Any deletions under a former path come before or after the value's headers.
pub proof fn includes_the_value(
  lines: [Text],
  cookie: Cookie,
  value: Text,
  incoming: Incoming,
  now: Moment,
) {
  require carries_out(lines, :set(cookie, value), incoming, now)
  require not has_expired(cookie, now)
  claim any current: List<Text>, layout: Layout, lifetime: Text {
    (every line in current { lines.has(line) })
      and layout.spec_carries(value)
      and header.spec_states_lifetime(lifetime, cookie.attributes.lifetime, now)
      and begins_by_writing(current, cookie, layout, lifetime)
  }
}

// A clear deletes the name and its pieces, and sets nothing under either path.
pub proof fn only_deletes(lines: [Text], change: Change, incoming: Incoming, now: Moment) {
  spec cookie = change.cookie()

  require carries_out(lines, change, incoming, now)
  require change is :clear(_) or has_expired(cookie, now)

  claim every line in lines { header.spec_is_deletion(line) }
  claim lines.has(header.spec_deletion(cookie.name, cookie.attributes))
  claim every number: Int {
    if number >= 1 and may_hold(cookie, incoming, number) {
      any line in lines { deletes_piece(line, cookie, number) }
    }
  }

  prove every part: List<Text>, cleared: Cookie {
    if clears(part, cleared, incoming, 0) {
      every line in part { header.spec_is_deletion(line) }
    }
  } by {
    clears_are_deletions(part, cleared, incoming, 0)
  }
}

proof fn clears_are_deletions(
  lines: [Text],
  cookie: Cookie,
  incoming: Incoming,
  piece_count: Size,
) {
  require clears(lines, cookie, incoming, piece_count)
  claim every line in lines { header.spec_is_deletion(line) }

  header.deletion_is_read(cookie.name, cookie.attributes)
}

// Neither an old copy nor a later header spoils what a change sets.
pub proof fn carrying_out_moves_safely(
  lines: [Text],
  change: Change,
  incoming: Incoming,
  now: Moment,
) {
  spec cookie = change.cookie()

  require carries_out(lines, change, incoming, now)

  claim moves_safely(lines, cookie)

  if cookie.former() is some(former) {
    prove every current: List<Text>, deletions: List<Text>, piece_count: Size {
      if sets_or_clears(current, change, incoming, now, piece_count)
          and clears(deletions, former, incoming, piece_count) {
        moves_safely(in_order(cookie, current, deletions), cookie)
      }
    } by {
      order_is_safe(current, deletions, piece_count, change, former, incoming, now)
    }
  }
}

proof fn order_is_safe(
  current: [Text],
  deletions: [Text],
  piece_count: Size,
  change: Change,
  former: Cookie,
  incoming: Incoming,
  now: Moment,
) {
  spec cookie = change.cookie()

  require cookie.former() == former
  require sets_or_clears(current, change, incoming, now, piece_count)
  require clears(deletions, former, incoming, piece_count)

  claim moves_safely(in_order(cookie, current, deletions), cookie)

  clears_are_deletions(deletions, former, incoming, piece_count)
  sets_each_name_once(current, piece_count, change, incoming, now)
  confused_paths_look_alike(cookie.attributes.path, former.attributes.path)
  prove every at, line in current {
    if not header.spec_is_deletion(line) {
      deletions[at] == header.spec_deletion(header.spec_line_name(line), former.attributes)
    }
  }

  prove every line in current {
    header.spec_line_name(header.spec_deletion(header.spec_line_name(line), former.attributes))
      == header.spec_line_name(line)
  }
}

// Only the name and the first `piece_count` pieces are set, and no later header has their names.
proof fn sets_each_name_once(
  lines: [Text],
  piece_count: Size,
  change: Change,
  incoming: Incoming,
  now: Moment,
) {
  spec cookie = change.cookie()

  require sets_or_clears(lines, change, incoming, now, piece_count)

  claim every at, line in lines {
    if not header.spec_is_deletion(line) {
      at <= piece_count
        and (if at == 0 {
          header.spec_line_name(line) == cookie.name
        } else {
          names_piece(line, cookie, at)
        })
        and every later in at + 1..lines.size {
          header.spec_line_name(lines[later]) != header.spec_line_name(line)
        }
    }
  }

  header.deletion_is_read(cookie.name, cookie.attributes)
  prove every number: Int, line: Text {
    if deletes_piece(line, cookie, number) {
      header.spec_is_deletion(line) and names_piece(line, cookie, number)
    }
  } by {
    header.deletion_is_read(cookie.name + pieces.spec_suffix(number), cookie.attributes)
  }

  prove lines.size > piece_count and header.spec_line_name(lines[0]) == cookie.name
  prove every at in 1..=piece_count { names_piece(lines[at], cookie, at) }
  prove every at in piece_count + 1..lines.size {
    any number: Int {
      number > piece_count and deletes_piece(lines[at], cookie, number)
    }
  }
}

proof fn confused_paths_look_alike(a: Str, b: Str) {
  claim if may_be_confused(a, b) { look_alike(a, b) }
}
