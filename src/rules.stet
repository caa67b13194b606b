// What a response's headers have to say. Only claims use these terms.

part rules_lemmas

import ./declaration { Cookie, look_alike }
import ./encoding
import ./header
import ./pieces { Layout }
import ./request { Incoming }
import ./response { Change, ChangeError }

// ---- Sizes, names and scopes

pub spec fn all_fit(lines: [Text], limit: Int) -> Bool {
  every line in lines { line.size <= limit }
}

pub spec fn names_differ(lines: [Text]) -> Bool {
  every at in 0..lines.size {
    every earlier in 0..at {
      header.spec_line_name(lines[earlier]) != header.spec_line_name(lines[at])
    }
  }
}

// Whether the header names this cookie or one of its pieces.
pub spec fn belongs_to(line: Str, cookie: Cookie) -> Bool {
  header.spec_line_name(line) == cookie.name
    or any number: Int { number >= 1 and names_piece(line, cookie, number) }
}

// Whether it also has the declared scope and protections.
pub spec fn is_for(line: Str, cookie: Cookie) -> Bool {
  belongs_to(line, cookie) and line.ends_with(header.spec_declared(cookie.attributes))
}

pub spec fn is_in_scope(line: Str, cookie: Cookie) -> Bool {
  is_for(line, cookie) or deletes_former(line, cookie)
}

pub spec fn lines_for(lines: [Text], cookie: Cookie) -> [Text] {
  lines.filter(line => belongs_to(line, cookie))
}

// ---- What a change does

pub spec fn is_last(changes: [Change], at: Int) -> Bool {
  0 <= at < changes.size and every later in at + 1..changes.size {
    changes[later].cookie().name != changes[at].cookie().name
  }
}

pub spec fn cookies_differ(changes: [Change]) -> Bool {
  every at, change in changes {
    every earlier in changes[..at] { earlier.cookie().name != change.cookie().name }
  }
}

// Whether the headers do what the change asks, clear the cookie under any former path, along
// with each piece that they set, and do nothing else.
pub spec fn carries_out(lines: [Text], change: Change, incoming: Incoming, now: Moment) -> Bool {
  opaque
  any current: List<Text>, deletions: List<Text>, piece_count: Size {
    lines == in_order(change.cookie(), current, deletions)
      and sets_or_clears(current, change, incoming, now, piece_count)
      and clears_former(deletions, change.cookie(), incoming, piece_count)
  }
}

// Whether they do it under the cookie's path, setting `piece_count` pieces.
pub spec fn sets_or_clears(
  lines: [Text],
  change: Change,
  incoming: Incoming,
  now: Moment,
  piece_count: Size,
) -> Bool {
  opaque
  match change {
    :set(cookie, value) if not has_expired(cookie, now) =>
      sets(lines, cookie, value, incoming, now, piece_count)
    :set(cookie, _) | :clear(cookie) => piece_count == 0 and clears(lines, cookie, incoming, 0)
  }
}

pub spec fn has_expired(cookie: Cookie, now: Moment) -> Bool {
  cookie.attributes.lifetime is :until(deadline) and deadline.seconds() <= now.seconds()
}

// The head and each piece are set, all with the cookie's lifetime, and later pieces are deleted.
pub spec fn sets(
  lines: [Text],
  cookie: Cookie,
  value: Str,
  incoming: Incoming,
  now: Moment,
  piece_count: Size,
) -> Bool {
  any layout: Layout, lifetime: Text {
    layout.spec_carries(value)
      and layout.pieces.size == piece_count
      and is_within_max_pieces(cookie, piece_count)
      and header.spec_states_lifetime(lifetime, cookie.attributes.lifetime, now)
      and begins_by_writing(lines, cookie, layout, lifetime)
      and deletes_the_rest(lines[piece_count + 1..], cookie, incoming, piece_count)
  }
}

pub spec fn begins_by_writing(
  lines: [Text],
  cookie: Cookie,
  layout: Layout,
  lifetime: Str,
) -> Bool {
  lines.size > layout.pieces.size
    and lines[0] == header.spec_setting(cookie.name, layout.head, lifetime, cookie.attributes)
    and every number in 1..=layout.pieces.size {
      writes_piece(lines[number], cookie, number, layout.pieces[number - 1], lifetime)
    }
}

pub spec fn writes_piece(
  line: Str,
  cookie: Cookie,
  number: Int,
  piece: Str,
  lifetime: Str,
) -> Bool {
  line == header.spec_setting(
    cookie.name + pieces.spec_suffix(number),
    piece,
    lifetime,
    cookie.attributes,
  )
}

// The name is deleted, then its first `piece_count` pieces in order, and then later pieces.
pub spec fn clears(lines: [Text], cookie: Cookie, incoming: Incoming, piece_count: Size) -> Bool {
  lines.size > piece_count
    and lines[0] == header.spec_deletion(cookie.name, cookie.attributes)
    and (every number in 1..=piece_count { deletes_piece(lines[number], cookie, number) })
    and deletes_the_rest(lines[piece_count + 1..], cookie, incoming, piece_count)
}

// Whether the request or the declaration gives reason to think that the browser has this piece.
pub spec fn may_hold(cookie: Cookie, incoming: Incoming, number: Int) -> Bool {
  incoming.spec_has_piece(cookie.name, number)
    or incoming.spec_lists_piece(cookie.name, number)
    or (cookie.attributes.max_pieces is some(most) and number <= most)
}

// Whether the headers delete every piece after `piece_count` that the browser may hold, and do
// nothing else.
pub spec fn deletes_the_rest(
  lines: [Text],
  cookie: Cookie,
  incoming: Incoming,
  piece_count: Int,
) -> Bool {
  (every number: Int {
    if number > piece_count and may_hold(cookie, incoming, number) {
      any line in lines { deletes_piece(line, cookie, number) }
    }
  })
    and every line in lines {
      any number: Int {
        number > piece_count
          and may_hold(cookie, incoming, number)
          and deletes_piece(line, cookie, number)
      }
    }
}

pub spec fn deletes_piece(line: Str, cookie: Cookie, number: Int) -> Bool {
  line == header.spec_deletion(cookie.name + pieces.spec_suffix(number), cookie.attributes)
}

pub spec fn names_piece(line: Str, cookie: Cookie, number: Int) -> Bool {
  header.spec_line_name(line) == cookie.name + pieces.spec_suffix(number)
}

pub spec fn is_within_max_pieces(cookie: Cookie, piece_count: Int) -> Bool {
  if cookie.attributes.max_pieces is some(most) { piece_count <= most }
}

// ---- Moves

// A cookie's headers under its path, and its deletions under the former path, in the order that
// they're sent. The deletions come first just if the two paths look alike.
spec fn in_order(cookie: Cookie, current: [Text], deletions: [Text]) -> [Text] {
  if cookie.former() is some(former)
      and look_alike(cookie.attributes.path, former.attributes.path) {
    deletions + current
  } else {
    current + deletions
  }
}

// Whether the headers clear the cookie under its former path. If it hasn't moved, there are none.
spec fn clears_former(
  lines: [Text],
  cookie: Cookie,
  incoming: Incoming,
  piece_count: Size,
) -> Bool {
  former = cookie.former() else return lines.is_empty()
  clears(lines, former, incoming, piece_count)
}

// Whether the header deletes the cookie or a piece under a former path, which isn't its path.
pub spec fn deletes_former(line: Str, cookie: Cookie) -> Bool {
  belongs_to(line, cookie)
    and cookie.former() is some(former)
    and line == header.spec_deletion(header.spec_line_name(line), former.attributes)
}

// Whether a name gets two headers only when one deletes it under a changed cookie's former path.
pub spec fn only_moves_repeat(lines: [Text], changes: [Change]) -> Bool {
  every at in 0..lines.size {
    every earlier in 0..at {
      header.spec_line_name(lines[earlier]) != header.spec_line_name(lines[at])
        or any change in changes { is_move(lines[earlier], lines[at], change.cookie()) }
    }
  }
}

// Whether these are a header under the cookie's path and a deletion under its former path, in
// order.
spec fn is_move(first: Text, second: Text, cookie: Cookie) -> Bool {
  // `in_order` at most swaps them, so it also swaps them back.
  pair = in_order(cookie, [first], [second])
  is_for(pair[0], cookie) and deletes_former(pair[1], cookie)
}

// Whether each name that's set is deleted under the former path, so that no old copy comes back
// beside it, and never afterwards if a client could take that as deleting the new one.
pub spec fn moves_safely(lines: [Text], cookie: Cookie) -> Bool {
  former = cookie.former() else return true
  every at, line in lines {
    if not header.spec_is_deletion(line) {
      deletion = header.spec_deletion(header.spec_line_name(line), former.attributes)
      lines.has(deletion)
        and if may_be_confused(cookie.attributes.path, former.attributes.path) {
          every later in at + 1..lines.size { lines[later] != deletion }
        }
    }
  }
}

// Whether these are one path to a client that ignores their case and a last slash, as curl does.
//
// This describes the client, while `look_alike` is the code's rule for the order. That rule is
// wider, since it ignores any number of slashes at the end. `in_order` shares it with the code, so
// a slip in it would break no claim if `moves_safely` didn't have this term of its own.
spec fn may_be_confused(a: [u8], b: [u8]) -> Bool {
  a.lower_ascii() == b.lower_ascii()
    or a.lower_ascii() == b.lower_ascii() + "/"
    or a.lower_ascii() + "/" == b.lower_ascii()
}

// ---- Refusals

// Whether two declarations of one name differ in anything but the lifetime.
pub spec fn conflict(a: Cookie, b: Cookie) -> Bool {
  a.name == b.name
    and (a.attributes.path != b.attributes.path
      or a.attributes.former_path != b.attributes.former_path
      or stored_domain(a) != stored_domain(b)
      or a.attributes.secure != b.attributes.secure
      or a.attributes.http_only != b.attributes.http_only
      or a.attributes.same_site != b.attributes.same_site
      or a.attributes.partitioned != b.attributes.partitioned
      or a.attributes.max_pieces != b.attributes.max_pieces)
}

// The domain as a browser keeps it, by section 5.2.3 of RFC 6265.
spec fn stored_domain(cookie: Cookie) -> [u8]? {
  domain = (try cookie.attributes.domain).bytes
  (if domain.starts_with(".") { domain[1..] } else { domain }).lower_ascii()
}

pub spec fn all_agree(changes: [Change]) -> Bool {
  every a in changes {
    every b in changes { not conflict(a.cookie(), b.cookie()) }
  }
}

// Whether the error is true of one of the changes.
pub spec fn is_fair(error: ChangeError, changes: [Change], now: Moment, limit: Int) -> Bool {
  if error.reason is :conflicting_declarations {
    any a in changes {
      any b in changes {
        a.cookie().name == error.name and conflict(a.cookie(), b.cookie())
      }
    }
  } else {
    any at, change in changes { is_last(changes, at) and prevents(error, change, now, limit) }
  }
}

// Whether the error is why this change can't be written.
pub spec fn prevents(error: ChangeError, change: Change, now: Moment, limit: Int) -> Bool {
  cookie = change.cookie()
  is_kept = change is :set(_, _) and not has_expired(cookie, now)

  error.name == cookie.name and match error.reason {
    :conflicting_declarations | :over_budget(_) => false
    :expiry_out_of_range =>
      is_kept and header.spec_ends_out_of_range(cookie.attributes.lifetime, now)
    :limit_too_small(needed) => lacks_room(cookie, limit, needed)
      or (cookie.former() is some(former) and lacks_room(former, limit, needed))
    :too_many_pieces(needed) =>
      is_kept and not is_within_max_pieces(cookie, needed) and must_split(change, now, limit)
  }
}

// Whether one header with the whole value would be over the limit.
spec fn must_split(change: Change, now: Moment, limit: Int) -> Bool {
  change is :set(cookie, value) and any lifetime: Text {
    header.spec_states_lifetime(lifetime, cookie.attributes.lifetime, now)
      and header.spec_setting(cookie.name, "", lifetime, cookie.attributes).size
          + encoding.spec_encoded_size(value)
        > limit
  }
}

// The most that a limit has to leave beyond a cookie's name, scope and protections. README.md
// promises this figure, so it isn't worked out from the code's.
const max_margin = 100

// That leaves room for an =, the largest index and the longest lifetime.
claim "=".size + pieces.min_room + header.max_lifetime_size <= max_margin

// Whether the limit is under the size that's asked for, and that size is no more than it may be.
pub spec fn lacks_room(cookie: Cookie, limit: Int, needed: Int) -> Bool {
  limit < needed <= cookie.name.size + header.spec_declared(cookie.attributes).size + max_margin
}
