// Budgets for cookies that have a former path, using only the package's public names. The slow
// model in budget_model.tests draws such a cookie too.

import cookieheaders {
  Attributes, Budgeted, Change, ChangeError, Cookie, Incoming, headers, headers_within_budget,
}
import ./browser { Browser }
import ./helpers { deletion, moved, no_cookies, now, request_from, setting }

expect headers_within_budget([:set(moved("c"), "tea")], no_cookies, now, 8000).headers
  == [setting("c=tea"), deletion("c", "/shop")]

test "a cookie that's given up goes from its former path too" {
  tip = moved("tip")
  expect headers_within_budget(
    [:set(tip, "1"), :set(Cookie.declare("sid"), "abc")],
    no_cookies,
    now,
    7,
    [tip],
  )
    == Budgeted {
      headers: [deletion("tip"), deletion("tip", "/shop"), setting("sid=abc")],
      given_up: ["tip"],
      expected_size: 7,
    }
}

test "a cookie that's given up goes from a look-alike former path first" {
  tip = Cookie.declare("tip", Attributes { path: "/shop", former_path: "/shop/" })
  incoming = Incoming.parse("tip=1; tip=22; sid=x")
  expect headers_within_budget([:set(Cookie.declare("sid"), "abc")], incoming, now, 7, [tip])
    == Budgeted {
      headers: [setting("sid=abc"), deletion("tip", "/shop/"), deletion("tip", "/shop")],
      given_up: ["tip"],
      expected_size: 7,
    }
}

test "a listed cookie that's kept isn't deleted under its former path" {
  expect headers_within_budget([], Incoming.parse("tip=1; tip=2"), now, 12, [moved("tip")])
    == Budgeted { headers: [], given_up: [], expected_size: 12 }
}

test "a listed cookie's former path has to fit the limit, even with room to spare" {
  expect headers_within_budget([], no_cookies, now, 8000, [moved("a")], 115) fails ChangeError {
    name: "a",
    reason: :limit_too_small(116),
  }
}

test "a moved cookie's headers remove up to two sent pairs, the shortest first" {
  (request, next) = each(
    ("x=1", "x=1; sid=bob"),
    ("x=1; sid=ann", "x=1; sid=bob"),
    ("x=1; sid=ann; sid=carol", "x=1; sid=bob"),
    ("x=1; sid=carol; sid=ann; sid=dave", "x=1; sid=carol; sid=bob"),
  )

  changes = [Change.set(moved("sid"), "bob")]
  expect headers_within_budget(changes, Incoming.parse(request), now, 99).expected_size == next.size
}

test "a deletion under a former path makes no room that isn't there" {
  changes = [Change.set(moved("sid"), "carol")]
  incoming = Incoming.parse("x=1; sid=ann")
  expect headers_within_budget(changes, incoming, now, 13) fails ChangeError {
    name: "sid",
    reason: :over_budget(14),
  }
}

test "a large value that's set from outside the former path replaces the pieces there" {
  // The longer old value has a third piece, which nothing shows.
  (old_size, new_size, expected_size, next_size) =
    each((7000, 7000, 7033, 7033), (9000, 5000, 5033, 5943))

  var browser = Browser { path: "/login" }
  old_c = Cookie.declare("c", Attributes { path: "/shop" })
  for header in headers([:set(old_c, "x".repeat(old_size))], no_cookies, now) {
    browser.receive(header)
  }

  c = moved("c")
  value = "y".repeat(new_size)
  answer = headers_within_budget([:set(c, value)], request_from(browser), now, 8000)
  for header in answer.headers { browser.receive(header) }
  browser.path = "/shop"
  expect browser.cookie_header().size == next_size and answer.expected_size == expected_size
  expect request_from(browser).read(c) == :complete(value)

  current = headers([:set(Cookie.declare("c"), value)], no_cookies, now)
  expect current.map(line => "{line.cut('=').0}") == ["c", "c.1", "c.2"]
  expect answer.headers == current + ["c", "c.1", "c.2"].map(name => deletion(name, "/shop"))
}

test "the expected size is exact for a browser with copies under either path, or both" (
  old_size: u8?,
  new_size: u8?,
  next_size: u8?,
  is_listed: Bool,
) {
  size_limit = 160
  cookie = moved("e")
  var browser = Browser {}
  browser.receive("ads=someone else's")
  for (path, held_size) in [("/shop", old_size), ("/", new_size)] {
    size = held_size else continue
    earlier = Change.set(Cookie.declare(cookie.name, Attributes { path }), "y".repeat(size))
    for line in headers([earlier], no_cookies, now, size_limit) { browser.receive(line) }
  }

  change: Change = if next_size is some(size) {
    :set(cookie, "x".repeat(size))
  } else {
    :clear(cookie)
  }

  expendable: List<Cookie> = if is_listed { [cookie] } else { [] }
  budget = if is_listed { 0 } else { 8000 }
  incoming = request_from(browser)
  answer = headers_within_budget([change], incoming, now, budget, expendable, size_limit)

  for line in answer.headers { browser.receive(line) }
  expect browser.cookie_header().size == answer.expected_size
  if is_listed { expect browser.cookie_header() == "ads=someone else's" }
}
