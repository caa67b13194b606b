// Examples of budgets, using only the package's public names.

import cookieheaders {
  Attributes, Budgeted, Change, ChangeError, Cookie, Incoming, Repeats, headers,
  headers_within_budget,
}
import ./helpers { deletion, expired, no_cookies, now, protections, setting }

fn set(name: Str, value: Str) -> Change { :set(Cookie.declare(name), value) }
fn clear(name: Str) -> Change { :clear(Cookie.declare(name)) }

fn respond(request: Str, changes: [Change], budget: Int, listed: [Str] = []) -> Budgeted {
  expendable = listed.map(name => Cookie.declare(name))
  headers_within_budget(changes, Incoming.parse(request), now, budget, expendable)
}

test "a size equal to the budget fits, and one byte more is refused" {
  request = "x=1; cart=tea"
  changes = [set("cart", "green tea")]
  expect respond(request, changes, each(21, Int.max_value()))
    == Budgeted { headers: [setting("cart=green%20tea")], given_up: [], expected_size: 21 }
  expect respond(request, changes, each(20, Int.min_value())) fails ChangeError {
    name: "cart",
    reason: :over_budget(21),
  }
}

test "a split value counts with its index and the names of its pieces" {
  changes = [set("cart", "x".repeat(5000))]
  written = headers(changes, no_cookies, now)
  expect written.size == 3
  expect respond("", changes, 5042)
    == Budgeted { headers: written, given_up: [], expected_size: 5042 }
  expect respond("", changes, 5041) fails ChangeError { name: "cart", reason: :over_budget(5042) }
}

test "two values that are each within max_pieces can be too much together" {
  attributes = Attributes { max_pieces: 2 }
  changes: List<Change> = [
    :set(Cookie.declare("token", attributes), "x".repeat(5000)),
    :set(Cookie.declare("cart", attributes), "x".repeat(3500)),
  ]
  expect respond("", changes, 8000) fails ChangeError { name: "token", reason: :over_budget(8552) }
}

test "a header removes just the shortest pair of its name" {
  incoming = Incoming.parse("a=4444;a=1;  junk ;; b=2; b=2", each(Repeats.all))
  expect headers_within_budget([], incoming, now, 100).expected_size == 27
  expect headers_within_budget([set("a", "zz")], incoming, now, 100).expected_size == 28
  expect headers_within_budget([clear("b")], incoming, now, 100).expected_size == 22
  expect headers_within_budget([clear("junk")], incoming, now, 100).expected_size == 27
}

test "whatever a header sets counts, even if it's empty or for another path" {
  elsewhere = Cookie.declare("a", Attributes { path: "/elsewhere", lifetime: :lasting(1h) })
  expect respond("", [:set(elsewhere, "")], 100).expected_size == 2
}

test "a set whose deadline has come counts as a deletion" {
  ended = Cookie.declare("a", Attributes { lifetime: :until(now) })
  expect respond("a=1", [:set(ended, "x")], 0).expected_size == 0
}

test "a visitor who is already over the budget is answered, unless the request would grow" {
  request = "ads=0123456789; sid=abc"
  budget = each(10, 0, Int.min_value())
  expect respond(request, [clear("sid")], budget)
    == Budgeted { headers: [deletion("sid")], given_up: [], expected_size: 14 }
  expect respond(request, [set("sid", "xyz")], budget).expected_size == 23
  expect respond(request, [set("sid", "wxyz")], budget) fails ChangeError {
    name: "sid",
    reason: :over_budget(24),
  }
}

test "a refusal names the change that adds the most, net of what it removes" {
  expect respond("a=123456", [set("a", "1234567"), set("b", "12")], 10) fails ChangeError {
    name: "b",
    reason: :over_budget(15),
  }

  // A new pair adds a separator too.
  expect respond("a=1", [set("a", "123456"), set("b", "12")], 10) fails ChangeError {
    name: "b",
    reason: :over_budget(14),
  }

  // Pieces count together, though b is larger than any one of them.
  changes = [set("b", "x".repeat(4054)), set("a", "x".repeat(5000))]
  expect respond("", changes, 10) fails ChangeError { name: "a", .. }
}

test "on a tie, a refusal names the cookie that was changed first" {
  changes: List<Change> = [set("b", "1"), set("a", "1"), set("b", "2")]
  expect respond("", changes[..each(2, 3)], 5) fails ChangeError {
    name: "b",
    reason: :over_budget(8),
  }
}

expect "{ChangeError { name: "cart", reason: :over_budget(21) }}"
  == "cookie cart would take the next Cookie header to 21 bytes, which is over the budget"

test "cookies are given up in order, and then spared if there's room" {
  cases: List<(Int, List<Text>, Int)> = [
    (41, [], 41),
    (40, ["tip"], 34),
    (33, ["seen"], 24),
    (23, ["tip", "seen"], 17),
    (16, ["tip", "seen"], 17),
  ]
  (budget, given_up, expected_size) = each(cases)
  written = [setting("cart=tea")] + given_up.map(name => deletion(name))
  request = "tip=1; seen=0123456789; sid=abc"
  expect respond(request, [set("cart", "tea")], budget, ["promo", "tip", "seen"])
    == Budgeted { headers: written, given_up, expected_size }
}

test "if just one of two can be spared, it's the more valuable" {
  expect respond("a=1; b=1; c=0123456789", [], 3, ["a", "b", "c"]).given_up == ["a", "c"]
}

test "a cookie goes whole, even if this response set it" {
  request = "seen=^2^0123456789abcdef; seen.1=aa; seen.2=bb"
  expect respond(request, [set("seen", "x".repeat(9000)), set("sid", "abc")], 8000, ["seen"])
    == Budgeted {
      headers: [deletion("seen"), deletion("seen.1"), deletion("seen.2"), setting("sid=abc")],
      given_up: ["seen"],
      expected_size: 7,
    }
}

test "a visitor who stays over the budget loses what's expendable" {
  request = "ads=01234567890123456789; sid=abc; tip=1"
  expect respond(request, [clear("sid")], 10, ["tip"]) == Budgeted {
    headers: [deletion("sid"), deletion("tip")],
    given_up: ["tip"],
    expected_size: 24,
  }

  expect respond(request, [set("sid", "abcdefghij")], 10, ["tip"]) == Budgeted {
    headers: [setting("sid=abcdefghij"), deletion("tip")],
    given_up: ["tip"],
    expected_size: 40,
  }

  expect respond(request, [set("sid", "abcdefghijk")], 10, ["tip"]) fails ChangeError {
    name: "sid",
    reason: :over_budget(41),
  }
}

test "a cookie whose loss would save nothing isn't given up" {
  expect respond("ads=0123456789; a=1; b", [clear("a")], 5, ["a", "b", "c"])
    == Budgeted { headers: [deletion("a")], given_up: [], expected_size: 17 }
}

test "a listed cookie that's kept is left just as the changes have it" {
  tip = Cookie.declare("tip", Attributes { domain: "shop.example", lifetime: :lasting(1h) })
  expendable = [Cookie.declare("tip", Attributes { domain: ".Shop.Example" }), Cookie.declare("a")]
  incoming = Incoming.parse("a=1; a.7=stale")
  expect headers_within_budget([:set(tip, "1")], incoming, now, 100, expendable).headers
    == headers([:set(tip, "1")], incoming, now)
}

test "a cookie that's listed twice counts once, at its first place" {
  expect respond("a=1; b=1", [], 3, ["a", "b", "a"]).given_up == ["a"]
  expect respond("a=1; b=1", [], 0, ["a", "a", "b"]).given_up == ["a", "b"]
}

test "a cookie that's listed twice is deleted with its domain as it was spelled last" {
  expendable = [
    Cookie.declare("a", Attributes { domain: ".Shop.Example" }),
    Cookie.declare("b"),
    Cookie.declare("a", Attributes { domain: "shop.example" }),
  ]

  expect headers_within_budget([], Incoming.parse("a=1; b=1"), now, 3, expendable) == Budgeted {
    headers: ["a=; {expired}; Path=/; Domain=shop.example; {protections}"],
    given_up: ["a"],
    expected_size: 3,
  }
}

test "a refusal never names an expendable cookie" {
  expect respond("", [set("tip", "x".repeat(99)), set("sid", "abc")], 5, [
    "tip",
  ]) fails ChangeError { name: "sid", reason: :over_budget(7) }
}

test "a list that conflicts is refused, even with room to spare" {
  shop_cart = Cookie.declare("cart", Attributes { path: "/shop" })
  expect headers_within_budget([set("cart", "tea")], no_cookies, now, 8000, [
    shop_cart,
  ]) fails ChangeError { name: "cart", reason: :conflicting_declarations }

  both = [Cookie.declare("cart"), shop_cart]
  expect headers_within_budget([], no_cookies, now, 8000, both) fails ChangeError {
    name: "cart",
    reason: :conflicting_declarations,
  }
}

test "a list that the limit is too small for is refused, even with room to spare" {
  tip = Cookie.declare("tip", Attributes { path: "/" + "p".repeat(200) })
  expect headers_within_budget([], no_cookies, now, 8000, [tip], 200) fails ChangeError {
    name: "tip",
    reason: :limit_too_small(314),
  }
}

test "a list that's accepted can be given up, though a repeat spells its domain another way" {
  expendable = [".x", "x"].map(domain => Cookie.declare("a", Attributes { domain }))
  expect headers([:clear(expendable[0])], no_cookies, now, 122) fails ChangeError {
    reason: :limit_too_small(123),
    ..,
  }

  incoming = Incoming.parse(each("", "a=1"))
  expect headers_within_budget([], incoming, now, 0, expendable, 122).expected_size == 0
}

test "the changes are refused before the list, and the list before the budget" {
  small = Cookie.declare("small", Attributes { max_pieces: 0 })
  expendable = [small, Cookie.declare("a", Attributes { path: "/shop" })]
  changes: List<Change> = [set("a", "1"), :set(small, "x".repeat(5000))]
  expect headers_within_budget(changes, no_cookies, now, 0, expendable) fails ChangeError {
    name: "small",
    reason: :too_many_pieces(2),
  }

  expect headers_within_budget(changes[..1], no_cookies, now, 0, expendable) fails ChangeError {
    name: "a",
    reason: :conflicting_declarations,
  }
}

test "no header removes a name with a form feed, which counts without the whitespace at its ends" {
  expect respond("\u{c}__Host-id=evil", [clear("__Host-id")], 8000)
    == Budgeted { headers: [deletion("__Host-id")], given_up: [], expected_size: 14 }
}
