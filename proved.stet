// What the next request reads, once a browser has taken a response's headers. These laws go from
// the text of the Set-Cookie headers to the text of the Cookie header.

import ./cookieheaders { Change, Cookie, Incoming, headers }
import ./src/declaration { Attributes, spec_is_one_field }
import ./src/header { spec_is_deletion, spec_line_content, spec_line_name }
import ./src/pieces { Layout }
import ./src/request
import ./src/rules

spec fn sent(cookie_header: [u8], name: [u8]) -> [[u8]] {
  request.spec_contents(cookie_header.parts(';'), name)
}

// Whether a Cookie header has each cookie that these headers set, and none that they only delete.
// A name that's set under its path and deleted under its former path comes back once, which
// `a_move_never_spoils_a_value` gives reason to expect.
spec fn obeys(cookie_header: [u8], lines: [Text]) -> Bool {
  every line in lines { obeys_line(cookie_header, line) or is_replaced(line, lines) }
}

spec fn is_replaced(line: [u8], lines: [Text]) -> Bool {
  opaque
  spec_is_deletion(line) and any other in lines {
    spec_line_name(other) == spec_line_name(line) and not spec_is_deletion(other)
  }
}

spec fn obeys_line(cookie_header: [u8], line: [u8]) -> Bool {
  opaque
  sent(cookie_header, spec_line_name(line))
    == if spec_is_deletion(line) { [] } else { [spec_line_content(line)] }
}

// The next request gives back exactly the value that was set last, whatever the former path held.
pub proof fn a_value_comes_back(
  changes: [Change],
  at: Int,
  incoming: Incoming,
  now: Moment,
  size_limit: Int,
  next: [u8],
) {
  require rules.is_last(changes, at)
  claim if changes[at] is :set(cookie, value)
      and not rules.has_expired(cookie, now)
      and headers(changes, incoming, now, size_limit) returns lines
      and obeys(next, rules.lines_for(lines, cookie)) {
    Incoming.parse(next).read(cookie) == :complete(value)
  }

  if changes[at] is :set(cookie, value)
      and not rules.has_expired(cookie, now)
      and headers(changes, incoming, now, size_limit) returns lines
      and obeys(next, rules.lines_for(lines, cookie)) {
    own = rules.lines_for(lines, cookie)
    rules.includes_the_value(own, cookie, value, incoming, now)
    prove every current: List<Text>, layout: Layout, lifetime: Text {
      if (every line in current { own.has(line) })
          and layout.spec_carries(value)
          and header.spec_states_lifetime(lifetime, cookie.attributes.lifetime, now)
          and rules.begins_by_writing(current, cookie, layout, lifetime) {
        Incoming.parse(next).read(cookie) == :complete(value)
      }
    } by {
      layout_comes_back(current, cookie, value, layout, lifetime, now, next)
    }
  }
}

proof fn layout_comes_back(
  lines: [Text],
  cookie: Cookie,
  value: Text,
  layout: Layout,
  lifetime: Text,
  now: Moment,
  next: [u8],
) {
  require layout.spec_carries(value)
  require header.spec_states_lifetime(lifetime, cookie.attributes.lifetime, now)
  require rules.begins_by_writing(lines, cookie, layout, lifetime)
  require every line in lines { spec_is_deletion(line) or obeys_line(next, line) }
  claim Incoming.parse(next).read(cookie) == :complete(value)

  incoming = Incoming.parse(next)
  setting_comes_back(lines[0], cookie.name, layout.head, lifetime, cookie.attributes, now, next)
  prove every at, piece in layout.pieces {
    incoming.spec_holds(cookie.name + pieces.spec_suffix(at + 1), piece)
  } by {
    setting_comes_back(
      lines[at + 1],
      cookie.name + pieces.spec_suffix(at + 1),
      piece,
      lifetime,
      cookie.attributes,
      now,
      next,
    )
  }

  // The head and every piece have come back, which is all that reading needs.
  request.read_undoes_lay_out(incoming, cookie, value, layout)
}

proof fn setting_comes_back(
  line: Text,
  name: [u8],
  content: Text,
  lifetime: Text,
  attributes: Attributes,
  now: Moment,
  next: [u8],
) {
  require not name.has('='), spec_is_one_field(content)
  require header.spec_states_lifetime(lifetime, attributes.lifetime, now)
  require line == header.spec_setting(name, content, lifetime, attributes)
  claim not spec_is_deletion(line)
  claim if obeys_line(next, line) { Incoming.parse(next).spec_holds(name, content) }

  rest = (lifetime + header.spec_declared(attributes))[1..]
  prove line == name + "=" + (content + ";" + rest)

  // A live cookie has no Max-Age, or a positive one with no leading zero.
  prove not rest.starts_with(" Max-Age=0")
  prove spec_line_name(line) == name
    and spec_line_content(line) == content
    and not spec_is_deletion(line)
  prove if obeys_line(next, line) { sent(next, name) == [content] }
}

// A cookie that's cleared is gone, with all of its pieces. That supposes that the next request has
// no piece which `headers` couldn't know about.
pub proof fn a_cleared_cookie_is_absent(
  changes: [Change],
  at: Int,
  incoming: Incoming,
  now: Moment,
  size_limit: Int,
  next: [u8],
) {
  require rules.is_last(changes, at)

  spec cookie = changes[at].cookie()

  require changes[at] is :clear(_) or rules.has_expired(cookie, now)
  require every number: Int {
    if number >= 1 and not sent(next, cookie.name + pieces.spec_suffix(number)).is_empty() {
      rules.may_hold(cookie, incoming, number)
    }
  }

  claim if headers(changes, incoming, now, size_limit) returns lines
      and obeys(next, rules.lines_for(lines, cookie)) {
    Incoming.parse(next).read(cookie) == :absent
  }

  if headers(changes, incoming, now, size_limit) returns lines
      and obeys(next, rules.lines_for(lines, cookie)) {
    own = rules.lines_for(lines, cookie)
    rules.only_deletes(own, changes[at], incoming, now)
    prove every line in own { obeys_line(next, line) }
    header.deletion_is_read(cookie.name, cookie.attributes)
    prove every number: Int {
      if number >= 1 {
        sent(next, cookie.name + pieces.spec_suffix(number)).is_empty()
      }
    } by {
      header.deletion_is_read(cookie.name + pieces.spec_suffix(number), cookie.attributes)
    }

    unsent_is_absent(cookie, next)
  }
}

proof fn unsent_is_absent(cookie: Cookie, next: [u8]) {
  require sent(next, cookie.name).is_empty()
  require every number: Int {
    if number >= 1 {
      sent(next, cookie.name + pieces.spec_suffix(number)).is_empty()
    }
  }

  claim Incoming.parse(next).read(cookie) == :absent
}

// A cookie that nobody changed is left alone, and so are its pieces.
pub proof fn other_cookies_are_left_alone(
  changes: [Change],
  incoming: Incoming,
  now: Moment,
  size_limit: Int,
  other: Cookie,
) {
  require every change in changes { change.cookie().name != other.name }
  claim if headers(changes, incoming, now, size_limit) returns lines {
    every line in lines { not rules.belongs_to(line, other) }
  }

  prove every line: Text, cookie: Cookie {
    if rules.belongs_to(line, cookie) and rules.belongs_to(line, other) {
      cookie.name == other.name
    }
  } by {
    rules.has_one_owner(line, cookie, other)
  }
}

// Each name that a moved cookie sets is deleted under its former path, whatever the request showed.
// If a client could confuse the two paths, that deletion never comes after the header that sets it.
pub proof fn a_move_never_spoils_a_value(
  changes: [Change],
  at: Int,
  incoming: Incoming,
  now: Moment,
  size_limit: Int,
) {
  require rules.is_last(changes, at)

  spec cookie = changes[at].cookie()

  claim if headers(changes, incoming, now, size_limit) returns lines {
    rules.moves_safely(rules.lines_for(lines, cookie), cookie)
  }

  if headers(changes, incoming, now, size_limit) returns lines {
    rules.carrying_out_moves_safely(rules.lines_for(lines, cookie), changes[at], incoming, now)
  }
}

// A change leaves nothing under the former path that clearing the old declaration would remove.
pub proof fn the_former_path_is_cleared(
  changes: [Change],
  at: Int,
  incoming: Incoming,
  now: Moment,
  size_limit: Int,
  former: Cookie,
) {
  require rules.is_last(changes, at)

  spec cookie = changes[at].cookie()
  spec path = former.attributes.path

  require cookie.attributes.former_path == path, cookie.attributes.path != path
  require former.name == cookie.name
  require former.attributes == Attributes { ..cookie.attributes, path, former_path: none }

  claim if headers(changes, incoming, now, size_limit) returns lines
      and headers([:clear(former)], incoming, now, size_limit) returns deletions {
    every deletion in deletions { lines.has(deletion) }
  }

  if headers(changes, incoming, now, size_limit) returns lines
      and headers([:clear(former)], incoming, now, size_limit) returns deletions {
    prove rules.lines_for(deletions, former) == deletions
    rules.includes_former_clear(
      rules.lines_for(lines, cookie),
      deletions,
      changes[at],
      former,
      incoming,
      now,
    )
  }
}
