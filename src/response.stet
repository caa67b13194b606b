// Combines the changes of one response, and turns them into headers.

import ./declaration { Attributes, Cookie }
import ./encoding
import ./header

pub type Change = set(Cookie, Text) | clear(Cookie)

pub fn Change.cookie(self) -> read Cookie {
  match self {
    :set(cookie, _) | :clear(cookie) => cookie
  }
}

pub data ChangeError { name: Text, reason: Reason }

pub type Reason = conflicting_declarations | expiry_out_of_range

pub ChangeError is Shown {
  fn text(self) -> Text {
    match @reason {
      :conflicting_declarations => "cookie {@name} is declared in two different ways"
      :expiry_out_of_range => "cookie {@name} would expire outside the years 1970 to 9999"
    }
  }
}

pub fn headers(changes: [Change], now: Moment) -> List<Text> fails ChangeError {
  var all = List<Text>()
  for change in combine(changes) { all.append(headers_for(change, now)) }
  all
}

// Keeps the last change to each cookie, in the order in which the cookies were first changed.
fn combine(changes: [Change]) -> List<Change> {
  var latest = Map<Text, Change>()
  for change in changes {
    cookie = change.cookie()
    if latest.get(cookie.name) is some(earlier) and not agree(earlier.cookie(), cookie) {
      fail ChangeError { name: cookie.name, reason: :conflicting_declarations }
    }

    latest[cookie.name] = change
  }

  latest.values()
}

// A lifetime is replaced along with the value, so it may differ. Letting the later of two scopes
// win would lose the earlier change, and doing so for protections could weaken them unnoticed.
fn agree(a: Cookie, b: Cookie) -> Bool {
  Attributes { ..a.attributes, lifetime: b.attributes.lifetime } == b.attributes
}

fn headers_for(change: Change, now: Moment) -> List<Text> {
  name = change.cookie().name
  attributes = change.cookie().attributes
  :set(_, value) = change else return [header.deletion(name, attributes)]
  match header.expiry(attributes.lifetime, now) {
    :alive(lifetime) => [header.setting(name, encoding.encode(value), lifetime, attributes)]
    :passed => [header.deletion(name, attributes)]
    :out_of_range => fail ChangeError { name, reason: :expiry_out_of_range }
  }
}
