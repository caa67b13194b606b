// What a response's headers have to say. Only claims use these terms.

import ./declaration { Cookie }
import ./header
import ./pieces
import ./request { Incoming }
import ./response { Change }

pub spec fn all_fit(lines: [Text], limit: Int) -> Bool {
  every line in lines { line.size <= limit }
}

pub spec fn is_last(changes: [Change], at: Int) -> Bool {
  0 <= at < changes.size and every later in at + 1..changes.size {
    changes[later].cookie().name != changes[at].cookie().name
  }
}

// Whether the header names this cookie or one of its pieces.
pub spec fn belongs_to(line: Str, cookie: Cookie) -> Bool {
  header.name_in(line) == cookie.name
    or any number: Int { number >= 1 and names_piece(line, cookie, number) }
}

// Whether it also has the declared scope and protections.
pub spec fn is_for(line: Str, cookie: Cookie) -> Bool {
  belongs_to(line, cookie) and line.ends_with(header.declared(cookie.attributes))
}

// A header for one cookie never touches another, nor another's piece.
pub proof fn has_one_owner(line: Str, a: Cookie, b: Cookie) {
  require belongs_to(line, a), belongs_to(line, b)
  claim a.name == b.name

  prove every n: Int {
    if n >= 1 { a.name != b.name + pieces.suffix(n) }
  } by {
    pieces.is_no_piece(a.name, b.name, n)
  }

  prove every n: Int {
    if n >= 1 { b.name != a.name + pieces.suffix(n) }
  } by {
    pieces.is_no_piece(b.name, a.name, n)
  }

  prove every m: Int, n: Int {
    if m >= 1 and n >= 1 and names_piece(line, a, m) and names_piece(line, b, n) {
      a.name == b.name
    }
  } by {
    pieces.piece_names_differ(a.name, m, b.name, n)
  }
}

pub spec fn may_hold(cookie: Cookie, incoming: Incoming, number: Int) -> Bool {
  incoming.has_piece(cookie.name, number)
    or (cookie.attributes.max_pieces is some(most) and number <= most)
}

// Whether the headers delete every piece after `kept` that the browser may hold, and do nothing
// else.
pub spec fn deletes_the_rest(lines: [Text], cookie: Cookie, incoming: Incoming, kept: Int) -> Bool {
  (every number: Int {
    if number > kept and may_hold(cookie, incoming, number) {
      any line in lines { deletes_piece(line, cookie, number) }
    }
  })
    and every line in lines {
      any number: Int { number > kept and deletes_piece(line, cookie, number) }
    }
}

spec fn deletes_piece(line: Str, cookie: Cookie, number: Int) -> Bool {
  line == header.deletion_of(cookie.name + pieces.suffix(number), cookie.attributes)
}

pub spec fn names_piece(line: Str, cookie: Cookie, number: Int) -> Bool {
  header.name_in(line) == cookie.name + pieces.suffix(number)
}

// Whether each piece that the browser may hold is either rewritten or deleted.
pub spec fn covers_every_piece(lines: [Text], cookie: Cookie, incoming: Incoming) -> Bool {
  every number: Int {
    if number >= 1 and may_hold(cookie, incoming, number) {
      any line in lines { names_piece(line, cookie, number) }
    }
  }
}
