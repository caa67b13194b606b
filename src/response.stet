// Combines the changes of one response, and turns them into headers.

import ./declaration { Attributes, Cookie, look_alike }
import ./header
import ./pieces { Layout }
import ./request { Incoming }
import ./rules

pub type Change = set(Cookie, Text) | clear(Cookie)

pub fn Change.cookie(self) -> read Cookie {
  match self {
    :set(cookie, _) | :clear(cookie) => cookie
  }
}

pub data ChangeError { name: Text, reason: Reason }

pub type Reason =
  | conflicting_declarations
  | expiry_out_of_range
  | limit_too_small(Int)  // This holds the size that's needed. No limit allows over 4096.
  | too_many_pieces(Int)  // This holds the number that the value needs.
  | over_budget(Int)      // This holds the size that the next Cookie header would reach.

pub ChangeError is Shown {
  fn text(self) -> Text {
    match @reason {
      :conflicting_declarations => "cookie {@name} is declared in two different ways"
      :expiry_out_of_range => "cookie {@name} would expire outside the years 1970 to 9999"
      :limit_too_small(needed) =>
        "cookie {@name} needs headers of {needed} bytes, which is over the limit"
      :too_many_pieces(needed) =>
        "cookie {@name} needs {needed} pieces, which is over its max_pieces"
      :over_budget(size) =>
        "cookie {@name} would take the next Cookie header to {size} bytes, which is over the budget"
    }
  }
}

// Writes the headers for changes that have been combined, so that each is to a different cookie.
pub fn write(combined: [Change], incoming: Incoming, now: Moment, limit: Int) -> List<Text>
    fails ChangeError {
  proved require rules.cookies_differ(combined)

  // Each change is carried out or refused by itself, and there are no other headers.
  claim if succeeds {
    every change in combined {
      headers_for(change, incoming, now, limit) returns own
        and rules.lines_for(result, change.cookie()) == own
        and rules.carries_out(own, change, incoming, now)
    }
  }

  claim if fails error {
    any change in combined { headers_for(change, incoming, now, limit) fails error }
  }

  claim if succeeds {
    every line in result {
      any change in combined { rules.belongs_to(line, change.cookie()) }
    }
  }

  claim if succeeds { rules.only_moves_repeat(result, combined) }

  var all = List<Text>()
  for at, change in combined {
    // A later cookie's headers never disturb an earlier one's.
    invariant every done in combined[..at] {
      headers_for(done, incoming, now, limit) returns own
        and rules.lines_for(all, done.cookie()) == own
        and rules.carries_out(own, done, incoming, now)
    }

    invariant every later in combined[at..] { rules.lines_for(all, later.cookie()).is_empty() }

    added = headers_for(change, incoming, now, limit)
    prove every other_at, other in combined {
      rules.lines_for(all + added, other.cookie())
        == if other_at == at { added } else { rules.lines_for(all, other.cookie()) }
    } by {
      rules.adds_to_one_cookie(all, added, change.cookie(), other.cookie())
    }

    proof rules.adds_no_other_repeat(all, added, change, combined)
    all.append(added)
  }

  all
}

// Keeps the last change to each cookie, in the order in which the cookies were first changed.
pub fn combine(changes: [Change]) -> List<Change> {
  claim if succeeds {
    every kept in result {
      any at, change in changes { rules.is_last(changes, at) and change == kept }
    }
  }

  claim if succeeds {
    every at, change in changes {
      if rules.is_last(changes, at) { result.has(change) }
    }
  }

  claim if succeeds { rules.cookies_differ(result) }
  claim succeeds == rules.all_agree(changes)
  claim if fails error {
    error.reason is :conflicting_declarations and any a in changes {
      any b in changes {
        a.cookie().name == error.name and rules.conflict(a.cookie(), b.cookie())
      }
    }
  }

  var latest = Map<Text, Change>()
  for at, change in changes {
    invariant every name, kept in latest { kept.cookie().name == name }
    invariant every _, kept in latest {
      any done in 0..at { rules.is_last(changes[..at], done) and changes[done] == kept }
    }

    invariant every done in changes[..at] {
      latest.get(done.cookie().name) is some(kept)
        and not rules.conflict(done.cookie(), kept.cookie())
    }

    invariant every done in 0..at {
      if rules.is_last(changes, done) { latest.get(changes[done].cookie().name) == changes[done] }
    }

    cookie = change.cookie()
    if latest.get(cookie.name) is some(earlier) and not agree(earlier.cookie(), cookie) {
      fail ChangeError { name: cookie.name, reason: :conflicting_declarations }
    }

    latest[cookie.name] = change
  }

  latest.values()
}

// A lifetime is replaced along with the value, so it may differ. Letting the later of two scopes
// win would lose the earlier change, and doing so for protections could weaken them unnoticed.
fn agree(a: Cookie, b: Cookie) -> Bool {
  Attributes { lifetime, domain, .. } = b.attributes
  a.host() == b.host() and Attributes { ..a.attributes, lifetime, domain } == b.attributes
}

fn headers_for(change: Change, incoming: Incoming, now: Moment, limit: Int) -> List<Text> {
  claim if fails error { rules.prevents(error, change, now, limit) }
  claim if succeeds { rules.carries_out(result, change, incoming, now) }
  claim if succeeds {
    every line in result { rules.is_in_scope(line, change.cookie()) }
  }

  claim if succeeds { rules.only_moves_repeat(result, [change]) }
  claim if succeeds { rules.all_fit(result, limit) }

  current = set_or_clear(change, incoming, now, limit)
  former = change.cookie().former() else return current.lines

  // A request from outside the former path doesn't show the old pieces, which would come back
  // beside new ones of the same names.
  deletions = clear(former, incoming, limit, current.piece_count)

  // curl takes paths that look alike as one, so a later deletion would remove the new value. For
  // other paths, its jar file needs the deletions to come last.
  if look_alike(change.cookie().attributes.path, former.attributes.path) {
    deletions + current.lines
  } else {
    current.lines + deletions
  }
}

// A change's headers for the cookie's present path, and how many pieces they set.
data Written { lines: List<Text>, piece_count: Size }

fn set_or_clear(change: Change, incoming: Incoming, now: Moment, limit: Int) -> Written {
  claim if fails error { rules.prevents(error, change, now, limit) }
  claim if succeeds {
    rules.sets_or_clears(result.lines, change, incoming, now, result.piece_count)
  }

  claim if succeeds {
    every line in result.lines { rules.is_for(line, change.cookie()) }
  }

  claim if succeeds { rules.names_differ(result.lines) }
  claim if succeeds { rules.all_fit(result.lines, limit) }

  cookie = change.cookie()
  if change is :set(_, value) {
    match header.expiry(cookie.attributes.lifetime, now) {
      :alive(lifetime) => return set(cookie, value, lifetime, incoming, limit)
      :passed => {}
      :out_of_range => fail ChangeError { name: cookie.name, reason: :expiry_out_of_range }
    }
  }

  Written { lines: clear(cookie, incoming, limit, 0), piece_count: 0 }
}

fn set(cookie: Cookie, value: Str, lifetime: Str, incoming: Incoming, limit: Int) -> Written {
  claim if succeeds {
    every line in result.lines { rules.is_for(line, cookie) }
  }

  // The head and each piece are set, and the remaining headers delete the pieces after those.
  claim if succeeds {
    any laid_out: Layout {
      laid_out.spec_carries(value)
        and laid_out.pieces.size == result.piece_count
        and rules.is_within_max_pieces(cookie, result.piece_count)
        and rules.begins_by_writing(result.lines, cookie, laid_out, lifetime)
        and rules.deletes_the_rest(
          result.lines[result.piece_count + 1..],
          cookie,
          incoming,
          result.piece_count,
        )
    }
  }

  claim if succeeds { rules.names_differ(result.lines) }
  claim if succeeds { rules.all_fit(result.lines, limit) }

  check_limit(cookie, lifetime, limit)
  layout = pieces.lay_out(value, limit - overhead(cookie, lifetime))
  if cookie.attributes.max_pieces is some(most) and layout.pieces.size > most {
    fail ChangeError { name: cookie.name, reason: :too_many_pieces(layout.pieces.size) }
  }

  var all: List<Text> = [header.setting(cookie.name, layout.head, lifetime, cookie.attributes)]
  for at, piece in layout.pieces {
    invariant all.size == at + 1
      and every number in 1..=at { rules.names_piece(all[number], cookie, number) }

    name = pieces.piece_name(cookie.name, at + 1)
    all.push(header.setting(name, piece, lifetime, cookie.attributes))
  }

  deletions = delete_pieces(cookie, incoming, layout.pieces.size)

  // check_limit left room to delete a piece of any number.
  prove rules.all_fit(deletions, limit)
  Written { lines: all + deletions, piece_count: layout.pieces.size }
}

// Deletes the name, its first `piece_count` pieces, and any higher ones that the browser may hold.
fn clear(cookie: Cookie, incoming: Incoming, limit: Int, piece_count: Size) -> List<Text> {
  claim if succeeds {
    every line in result { rules.is_for(line, cookie) }
  }

  claim if succeeds {
    every line in result {
      line == header.spec_deletion(header.spec_line_name(line), cookie.attributes)
    }
  }

  claim if succeeds { rules.clears(result, cookie, incoming, piece_count) }
  claim if succeeds { rules.names_differ(result) }
  claim if succeeds { rules.all_fit(result, limit) }

  check_limit(cookie, "", limit)
  [header.deletion(cookie.name, cookie.attributes)]
    + List.filled_by(piece_count, at => delete_piece(cookie, at + 1))
    + delete_pieces(cookie, incoming, piece_count)
}

// Deletes the pieces that come after the first `piece_count`.
fn delete_pieces(cookie: Cookie, incoming: Incoming, piece_count: Size) -> List<Text> {
  claim every line in result { rules.is_for(line, cookie) }
  claim rules.deletes_the_rest(result, cookie, incoming, piece_count)
  claim rules.names_differ(result)
  claim every line in result {
    any number: Int {
      number > piece_count and rules.names_piece(line, cookie, number)
    }
  }

  stale_numbers(cookie, incoming, piece_count).map(number => delete_piece(cookie, number))
}

fn delete_piece(cookie: Cookie, number: Int) -> Text {
  header.deletion(pieces.piece_name(cookie.name, number), cookie.attributes)
}

// The browser may hold any piece up to max_pieces or the count in its index, whether it sent it or
// not. It may also have sent higher ones, which are left from an earlier value.
fn stale_numbers(cookie: Cookie, incoming: Incoming, piece_count: Size) -> List<Int> {
  claim every number: Int {
    result.has(number) == (number > piece_count and rules.may_hold(cookie, incoming, number))
  }

  claim pieces.spec_all_differ(result)

  listed = incoming.listed_count(cookie.name) else 0
  presumed = Int(max(listed, cookie.attributes.max_pieces else 0))
  unused = List.filled_by(max(presumed - piece_count, 0), at => piece_count + 1 + at)
  prove every number in piece_count + 1..=presumed { unused[number - piece_count - 1] == number }
  unused + incoming.piece_numbers(cookie.name).filter(number => number > max(piece_count, presumed))
}

// The limit has to leave room to split any value and to delete any piece, even if this response
// does neither. Otherwise a visitor's input could be what first makes it fail, or a cookie could be
// set that can't be deleted.
fn check_limit(cookie: Cookie, lifetime: Str, limit: Int) {
  to_set = overhead(cookie, lifetime) + pieces.min_room
  var needed = max(to_set, room_to_delete(cookie))
  if cookie.former() is some(former) { needed = max(needed, room_to_delete(former)) }
  if limit < needed {
    fail ChangeError { name: cookie.name, reason: :limit_too_small(needed) }
  }
}

fn room_to_delete(cookie: Cookie) -> Size {
  header.deletion(cookie.name, cookie.attributes).size + pieces.max_suffix_size
}

// The size of the head's header, without its content.
fn overhead(cookie: Cookie, lifetime: Str) -> Size {
  header.setting(cookie.name, "", lifetime, cookie.attributes).size
}
