// Examples of budgets, using only the package's public names.

import cookieheaders {
  Attributes, Budgeted, Change, ChangeError, Cookie, Incoming, Repeats, headers,
  headers_within_budget,
}

const now = Moment.from_seconds(1_800_000_000)
const no_cookies = Incoming.parse("")
const defaults = "Path=/; SameSite=Lax; Secure; HttpOnly"

fn set(name: Str, value: Str) -> Change { :set(Cookie.declare(name), value) }
fn clear(name: Str) -> Change { :clear(Cookie.declare(name)) }

fn setting(pair: Str) -> Text { "{pair}; {defaults}" }

fn deletion(name: Str) -> Text {
  "{name}=; Max-Age=0; Expires=Thu, 01 Jan 1970 00:00:00 GMT; {defaults}"
}

fn respond(request: Str, changes: [Change], budget: Int) -> Budgeted {
  headers_within_budget(changes, Incoming.parse(request), now, budget)
}

test "a size equal to the budget fits, and one byte more is refused" {
  request = "x=1; cart=tea"
  changes = [set("cart", "green tea")]
  expect respond(request, changes, each(21, Int.max_value()))
    == Budgeted { headers: [setting("cart=green%20tea")], expected_size: 21 }
  expect respond(request, changes, each(20, Int.min_value())) fails ChangeError {
    name: "cart",
    reason: :over_budget(21),
  }
}

test "a split value counts with its index and the names of its pieces" {
  changes = [set("cart", "x".repeat(5000))]
  written = headers(changes, no_cookies, now)
  expect written.size == 3
  expect respond("", changes, 5042) == Budgeted { headers: written, expected_size: 5042 }
  expect respond("", changes, 5041) fails ChangeError { name: "cart", reason: :over_budget(5042) }
}

test "two values that are each within max_pieces can be too much together" {
  attributes = Attributes { max_pieces: 2 }
  changes: List<Change> = [
    :set(Cookie.declare("token", attributes), "x".repeat(5000)),
    :set(Cookie.declare("cart", attributes), "x".repeat(3500)),
  ]
  expect respond("", changes, 8000) fails ChangeError { name: "token", reason: :over_budget(8552) }
}

test "a header removes just the shortest pair of its name" {
  incoming = Incoming.parse("a=4444;a=1;  junk ;; b=2; b=2", each(Repeats.all))
  expect headers_within_budget([], incoming, now, 100).expected_size == 27
  expect headers_within_budget([set("a", "zz")], incoming, now, 100).expected_size == 28
  expect headers_within_budget([clear("b")], incoming, now, 100).expected_size == 22
  expect headers_within_budget([clear("junk")], incoming, now, 100).expected_size == 27
}

test "whatever a header sets counts, even if it's empty or for another path" {
  elsewhere = Cookie.declare("a", Attributes { path: "/elsewhere", lifetime: :lasting(1h) })
  expect respond("", [:set(elsewhere, "")], 100).expected_size == 2
}

test "a set whose deadline has come counts as a deletion" {
  ended = Cookie.declare("a", Attributes { lifetime: :until(now) })
  expect respond("a=1", [:set(ended, "x")], 0).expected_size == 0
}

test "a visitor who is already over the budget is answered, unless the request would grow" {
  request = "ads=0123456789; sid=abc"
  budget = each(10, 0, Int.min_value())
  expect respond(request, [clear("sid")], budget)
    == Budgeted { headers: [deletion("sid")], expected_size: 14 }
  expect respond(request, [set("sid", "xyz")], budget).expected_size == 23
  expect respond(request, [set("sid", "wxyz")], budget) fails ChangeError {
    name: "sid",
    reason: :over_budget(24),
  }
}

test "a refusal names the change that adds the most, net of what it removes" {
  expect respond("a=123456", [set("a", "1234567"), set("b", "12")], 10) fails ChangeError {
    name: "b",
    reason: :over_budget(15),
  }

  // A new pair adds a separator too.
  expect respond("a=1", [set("a", "123456"), set("b", "12")], 10) fails ChangeError {
    name: "b",
    reason: :over_budget(14),
  }

  // Pieces count together, though b is larger than any one of them.
  changes = [set("b", "x".repeat(4054)), set("a", "x".repeat(5000))]
  expect respond("", changes, 10) fails ChangeError { name: "a", .. }
}

test "on a tie, a refusal names the cookie that was changed first" {
  changes: List<Change> = [set("b", "1"), set("a", "1"), set("b", "2")]
  expect respond("", changes[..each(2, 3)], 5) fails ChangeError {
    name: "b",
    reason: :over_budget(8),
  }
}

expect "{ChangeError { name: "cart", reason: :over_budget(21) }}"
  == "cookie cart would take the next Cookie header to 21 bytes, which is over the budget"
