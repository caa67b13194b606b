// What a response's headers have to say. Only claims use these terms.

import ./declaration { Cookie }
import ./header
import ./pieces
import ./request { Incoming }
import ./response { Change }

pub spec fn all_fit(lines: [Text], limit: Int) -> Bool {
  every line in lines { line.size <= limit }
}

pub spec fn is_last(changes: [Change], at: Int) -> Bool {
  0 <= at < changes.size and every later in at + 1..changes.size {
    changes[later].cookie().name != changes[at].cookie().name
  }
}

// Whether the header names this cookie or one of its pieces, with the declared scope and
// protections.
pub spec fn is_for(line: Str, cookie: Cookie) -> Bool {
  line.ends_with(header.declared(cookie.attributes))
    and (line.starts_with(cookie.name + "=")
      or any number: Int { number >= 1 and names_piece(line, cookie, number) })
}

pub spec fn may_hold(cookie: Cookie, incoming: Incoming, number: Int) -> Bool {
  incoming.has_piece(cookie.name, number)
    or (cookie.attributes.max_pieces is some(most) and number <= most)
}

// Whether the headers delete every piece after `kept` that the browser may hold, and do nothing
// else.
pub spec fn deletes_the_rest(lines: [Text], cookie: Cookie, incoming: Incoming, kept: Int) -> Bool {
  (every number: Int {
    if number > kept and may_hold(cookie, incoming, number) {
      any line in lines { deletes_piece(line, cookie, number) }
    }
  })
    and every line in lines {
      any number: Int { number > kept and deletes_piece(line, cookie, number) }
    }
}

spec fn deletes_piece(line: Str, cookie: Cookie, number: Int) -> Bool {
  line == header.deletion_of(cookie.name + pieces.suffix(number), cookie.attributes)
}

pub spec fn names_piece(line: Str, cookie: Cookie, number: Int) -> Bool {
  line.starts_with(cookie.name + pieces.suffix(number) + "=")
}

// Whether each piece that the browser may hold is either rewritten or deleted.
pub spec fn covers_every_piece(lines: [Text], cookie: Cookie, incoming: Incoming) -> Bool {
  every number: Int {
    if number >= 1 and may_hold(cookie, incoming, number) {
      any line in lines { names_piece(line, cookie, number) }
    }
  }
}
