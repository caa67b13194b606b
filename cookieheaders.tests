import ./tests/helpers { defaults, deletion, expired, no_cookies, now }

fn cookie_with(lifetime: Lifetime) -> Cookie { Cookie.declare("a", Attributes { lifetime }) }

expect headers([], no_cookies, now) == []

test "a value is encoded, so it can't add an attribute or a header" {
  expect headers([:set(Cookie.declare("a"), "x; Domain=evil\r\n")], no_cookies, now)
    == ["a=x%3B%20Domain=evil%0D%0A; {defaults}"]
}

test "an empty value is set, and not cleared" {
  expect headers([:set(Cookie.declare("a"), "")], no_cookies, now) == ["a=; {defaults}"]
}

test "a deletion has the scope and protections of the declaration" {
  cart = Cookie.declare("cart", Attributes {
    path: "/shop",
    domain: "shop.example",
    http_only: false,
    same_site: :cross_site,
    partitioned: true,
  })

  rest = "Path=/shop; Domain=shop.example; SameSite=None; Secure; Partitioned"
  expect headers([:set(cart, "x")], no_cookies, now) == ["cart=x; {rest}"]
  expect headers([:clear(cart)], no_cookies, now) == ["cart=; {expired}; {rest}"]
}

test "a cookie needn't be Secure" {
  a = Cookie.declare("a", Attributes { secure: false, same_site: :strict })
  expect headers([:set(a, "x")], no_cookies, now) == ["a=x; Path=/; SameSite=Strict; HttpOnly"]
}

test "a lifetime is written in whole seconds, and as a date" {
  a = cookie_with(each(:lasting(1h), :lasting(1h + 999ms), :until(now + 1h)))
  expect headers([:set(a, "x")], no_cookies, now + each(0s, 999ms))
    == ["a=x; Max-Age=3600; Expires=Fri, 15 Jan 2027 09:00:00 GMT; {defaults}"]
}

test "setting a cookie whose deadline has come clears it" {
  a = cookie_with(:until(now - each(0s, 1s, 24h * 1_000_000)))
  expect headers([:set(a, "x")], no_cookies, now) == ["a=; {expired}; {defaults}"]
}

test "an expiry that no cookie date can hold is refused" {
  last_second = Moment.from_seconds(253_402_300_799)
  expect headers([:set(cookie_with(:until(last_second)), "x")], no_cookies, now)[0]
    .contains("9999 23:59:59")

  a = cookie_with(:lasting(1s))
  expect headers(
    [:set(a, "x")],
    no_cookies,
    each(last_second, Moment.epoch() - 2s),
  ) fails ChangeError { name: "a", reason: :expiry_out_of_range }
}

test "the last change to each cookie wins, with its lifetime" {
  a = cookie_with(:session)
  b = Cookie.declare("b")
  changes: List<Change> = [
    :set(cookie_with(:lasting(1h)), "1"),
    :set(b, "2"),
    :clear(b),
    :clear(a),
    :set(a, "3"),
  ]
  expect headers(changes, no_cookies, now) == ["a=3; {defaults}", "b=; {expired}; {defaults}"]
}

// Each of the later ones differs from the first in just one attribute.
const variations: List<Attributes> = [
  Attributes {},
  Attributes { path: "/x" },
  Attributes { path: "/X" },
  Attributes { former_path: "/" },
  Attributes { former_path: "/shop" },
  Attributes { former_path: "/old" },
  Attributes { domain: "x" },
  Attributes { domain: "y" },
  Attributes { secure: false },
  Attributes { http_only: false },
  Attributes { same_site: :strict },
  Attributes { same_site: :cross_site },
  Attributes { partitioned: true },
  Attributes { max_pieces: 0 },
  Attributes { max_pieces: 1 },
]

test "two parts can't disagree on a cookie's scope, protections or max_pieces" {
  first = Cookie.declare("a", each(variations))
  between = Change.set(Cookie.declare("b"), "x")
  for attributes in variations {
    second = Cookie.declare("a", attributes)
    for earlier in [Change.set(first, "x"), :clear(first)] {
      for later in [Change.set(second, "x"), :clear(second)] {
        changes = [earlier, between, later]
        if attributes == first.attributes {
          expect headers(changes, no_cookies, now) == headers([later, between], no_cookies, now)
        } else {
          expect headers(changes, no_cookies, now) fails ChangeError {
            name: "a",
            reason: :conflicting_declarations,
          }
        }
      }
    }
  }
}

test "a disagreement is refused even if a later change replaces it" {
  a = Cookie.declare("a")
  exposed = Cookie.declare("a", Attributes { http_only: false })
  changes: List<Change> = [:set(a, "x"), :set(exposed, "y"), :set(a, "z")]
  expect headers(changes, no_cookies, now) fails ChangeError {
    name: "a",
    reason: :conflicting_declarations,
  }
}

test "two spellings of one domain don't conflict" {
  earlier = Cookie.declare("a", Attributes { domain: each(".shop.example", "Shop.Example") })
  later = Cookie.declare("a", Attributes { domain: "shop.example" })
  expect headers([:set(earlier, "x"), :clear(later)], no_cookies, now)
    == ["a=; {expired}; Path=/; Domain=shop.example; SameSite=Lax; Secure; HttpOnly"]
}

test "names that differ only in case are different cookies" {
  changes: List<Change> = [:set(Cookie.declare("a"), "x"), :clear(Cookie.declare("A"))]
  expect headers(changes, no_cookies, now) == ["a=x; {defaults}", "A=; {expired}; {defaults}"]
}

test "a header may be exactly as large as the limit" {
  a = Cookie.declare("a")
  value = "x".repeat(4096 - "a=; {defaults}".size)
  expect headers([:set(a, value)], no_cookies, now) == ["a={value}; {defaults}"]
  expect headers([:set(a, value + "x")], no_cookies, now).size == 3
}

test "every piece has the declared attributes and the same lifetime" {
  rest = "Max-Age=3600; Expires=Fri, 15 Jan 2027 09:00:00 GMT; {defaults}"
  written =
    headers([:set(cookie_with(:lasting(1h)), "x".repeat(53))], no_cookies, now, rest.size + 56)
  expect written[0].starts_with("a=^2^") and written[0].ends_with(rest)
  expect written[1..] == ["a.1={"x".repeat(50)}; {rest}", "a.2=xxx; {rest}"]
}

test "a generous limit doesn't make a cookie that browsers would drop" {
  written = headers([:set(Cookie.declare("a"), "x".repeat(5000))], no_cookies, now, Int.max_value())
  expect written.map(line => line.size).max() == 4096
}

test "a limit that's too small is refused, whatever the change" {
  a = Cookie.declare("a")
  change = each(Change.set(a, "x"), Change.set(a, "😀".repeat(99)), Change.clear(a))
  expect headers([change], no_cookies, now, each(Int.min_value(), 0, 111)) fails ChangeError {
    name: "a",
    reason: :limit_too_small(112),
  }

  expect headers([change], no_cookies, now, 112).all(line => line.size <= 112)
}

test "shrinking to one cookie deletes every piece, under the declared scope" {
  a = Cookie.declare("a", Attributes { path: "/shop", domain: "shop.example" })
  rest = "Path=/shop; Domain=shop.example; SameSite=Lax; Secure; HttpOnly"
  expect headers([:set(a, "x")], Incoming.parse("a=^2^0; a.1=x; a.2=y"), now)
    == ["a=x; {rest}", "a.1=; {expired}; {rest}", "a.2=; {expired}; {rest}"]
}

fn deleted_names(written: [Text]) -> List<Text> {
  written.filter(line => line.contains(expired)).map(line => "{line.cut('=').0}")
}

test "shrinking to fewer pieces deletes just the rest" {
  incoming = Incoming.parse("a=^4^0; a.1=x; a.2=x; a.3=x; a.4=x")
  written = headers([:set(Cookie.declare("a"), "x".repeat(5000))], incoming, now)
  expect deleted_names(written) == ["a.3", "a.4"]
}

test "clearing deletes each stray piece once, and nobody else's cookie" {
  incoming = Incoming.parse("a.7=x; a.7=y; a.2=; a.sig=x; a.0=x; a.01=x; A.1=x; aa.1=x; a.b.1=x")
  expect deleted_names(headers([:clear(Cookie.declare("a"))], incoming, now)) == ["a", "a.7", "a.2"]
}

test "listed pieces are deleted in rising order, and then others in the order that they came" {
  incoming = Incoming.parse("a=^3^0; a.9=x; a.2=x; a.5=x")
  expect headers([:clear(Cookie.declare("a"))], incoming, now)
    == ["a", "a.1", "a.2", "a.3", "a.9", "a.5"].map(name => deletion(name))
}

test "an ambiguous index lists no pieces, unless the first is kept" {
  request = "a=^1^0; a=^3^0; a.2=x"
  changes = [Change.clear(Cookie.declare("a"))]
  expect headers(changes, Incoming.parse(request), now) == [deletion("a"), deletion("a.2")]
  expect headers(changes, Incoming.parse(request, :keep_first), now)
    == [deletion("a"), deletion("a.1"), deletion("a.2")]
}

test "an index is believed up to 255 pieces, even beyond max_pieces" {
  a = Cookie.declare("a", Attributes { max_pieces: each(none, 0) })
  expect deleted_names(headers([:set(a, "x")], Incoming.parse("a=^255^0; a.2=x"), now))
    == List.filled_by(255, at => "a.{at + 1}")

  expect deleted_names(headers([:set(a, "x")], Incoming.parse("a=^256^0; a.2=x"), now)) == ["a.2"]
}

test "a client can't make a header too large, or ask for endless deletions" {
  most = Int.max_value()
  incoming = Incoming.parse("a=^{most}^0; a.{most}=x; a.{"9".repeat(5000)}=x")
  written = headers([:clear(Cookie.declare("a"))], incoming, now, 112)
  expect deleted_names(written) == ["a", "a.{most}"] and written[1].size == 112
}

test "a large value that's replaced in the same response is never written" {
  a = Cookie.declare("a")
  expect headers([:set(a, "x".repeat(9000)), :set(a, "y")], no_cookies, now) == ["a=y; {defaults}"]
}

test "with max_pieces, pieces that weren't sent are deleted too" {
  a = Cookie.declare("a", Attributes { max_pieces: 3 })
  expect deleted_names(headers([:clear(a)], no_cookies, now)) == ["a", "a.1", "a.2", "a.3"]

  incoming = Incoming.parse("a.1=x; a.3=x; a.5=x")
  expect deleted_names(headers([:set(a, "x".repeat(5000))], incoming, now)) == ["a.3", "a.5"]
}

test "a value may need max_pieces, but no more" {
  a = Cookie.declare("a", Attributes { max_pieces: 2 })
  expect headers([:set(a, "x".repeat(8000))], no_cookies, now).size == 3
  expect headers([:set(a, "x".repeat(9000))], no_cookies, now) fails ChangeError {
    name: "a",
    reason: :too_many_pieces(3),
  }
}

test "max_pieces refuses just the values that would be written in more" (text: Text, spare: u8) {
  value = text.first_chars(20).repeat(20)
  limit = 140 + Int(spare)
  lifetime = each(Lifetime.session, :lasting(1h))
  written = headers([:set(cookie_with(lifetime), value)], no_cookies, now, limit)
  needed = written.size - 1

  enough = Cookie.declare("a", Attributes { lifetime, max_pieces: u8(needed) })
  expect headers([:set(enough, value)], no_cookies, now, limit) == written
  if needed == 0 { return }

  too_few = Cookie.declare("a", Attributes { lifetime, max_pieces: u8(needed - 1) })
  expect refusal([:set(too_few, value)], limit)?.reason == some(:too_many_pieces(needed))
}

fn refusal(changes: [Change], limit: Int = 4096) -> ChangeError? {
  _ = headers(changes, no_cookies, now, limit) catch error { return error }
  none
}

test "with max_pieces of 0, a value has to fit in one header" {
  a = Cookie.declare("a", Attributes { max_pieces: 0 })
  value = "x".repeat(4096 - "a=; {defaults}".size)
  expect headers([:set(a, value)], no_cookies, now) == ["a={value}; {defaults}"]
  expect headers([:set(a, value + "x")], no_cookies, now) fails ChangeError {
    name: "a",
    reason: :too_many_pieces(2),
  }
}

test "the limit that a refusal asks for is the least that takes any value and any request" {
  a = cookie_with(:lasting(1h))
  changes = [Change.set(a, each("", "x".repeat(38), "😀".repeat(999)))]
  incoming = Incoming.parse(each("", "a.{Int.max_value()}=x"))

  expect headers(changes, incoming, now, 132) succeeds
  expect headers(changes, incoming, now, 131) fails ChangeError {
    name: "a",
    reason: :limit_too_small(132),
  }
}

test "the longest lifetime needs room for its Max-Age as that's written" {
  changes = [Change.set(cookie_with(:lasting(1s * 2_147_483_648)), "x")]
  expect headers(changes, no_cookies, now, 138).map(line => line.size) == [102]
  expect headers(changes, no_cookies, now, 137) fails ChangeError {
    name: "a",
    reason: :limit_too_small(138),
  }
}

test "no limit makes room for a name that browsers would drop" {
  name = "a".repeat(4000)
  expect headers([:clear(Cookie.declare(name))], no_cookies, now, 9000) fails ChangeError {
    reason: :limit_too_small(4111),
    ..,
  }
}

test "a lifetime of over 400 days is written as given" {
  expect headers([:set(cookie_with(:lasting(24h * 731)), "x")], no_cookies, now)
    == ["a=x; Max-Age=63158400; Expires=Mon, 15 Jan 2029 08:00:00 GMT; {defaults}"]
}

test "a cookie that lasts too long to be set can still be cleared" {
  a = cookie_with(:lasting(Duration.from_ms(Int.max_value())))
  expect headers([:set(a, "x")], no_cookies, now) fails ChangeError {
    name: "a",
    reason: :expiry_out_of_range,
  }

  expect headers([:set(a, "x"), :clear(a)], no_cookies, now) == ["a=; {expired}; {defaults}"]
}

test "Max-Age stops at 2147483647, and Expires has the date that was asked for" {
  (lifetime, written): (Lifetime, Text) = each(
    (
      Lifetime.until(Moment.from_seconds(253_402_300_799)),
      "Max-Age=2147483647; Expires=Fri, 31 Dec 9999 23:59:59 GMT",
    ),
    (
      Lifetime.lasting(1s * 2_147_483_648),
      "Max-Age=2147483647; Expires=Wed, 02 Feb 2095 11:14:08 GMT",
    ),
    (
      Lifetime.lasting(1s * 2_147_483_647),
      "Max-Age=2147483647; Expires=Wed, 02 Feb 2095 11:14:07 GMT",
    ),
    (
      Lifetime.lasting(1s * 2_147_483_646),
      "Max-Age=2147483646; Expires=Wed, 02 Feb 2095 11:14:06 GMT",
    ),
  )

  c = Cookie.declare("c", Attributes { lifetime })
  expect headers([:set(c, "v")], no_cookies, now) == ["c=v; {written}; {defaults}"]

  // The limit counts the header as it's written, and pieces have the same lifetime.
  value = "v".repeat(4096 - "c=; {written}; {defaults}".size)
  expect headers([:set(c, value)], no_cookies, now) == ["c={value}; {written}; {defaults}"]
  split = headers([:set(c, value + "v")], no_cookies, now)
  expect split.size == 3 and split.all(line => line.ends_with("; {written}; {defaults}"))
}

test "a refusal is shown as a sentence" {
  a = Cookie.declare("a")
  capped = Cookie.declare("a", Attributes { max_pieces: 2 })
  elsewhere = Cookie.declare("a", Attributes { path: "/x" })
  too_late = cookie_with(:until(Moment.from_seconds(253_402_300_800)))

  expect refusal([:set(a, "x")], 111)?.text()
    == "cookie a needs headers of 112 bytes, which is over the limit"
  expect refusal([:set(capped, "x".repeat(9000))])?.text()
    == "cookie a needs 3 pieces, which is over its max_pieces"
  expect refusal([:set(a, "x"), :set(elsewhere, "x")])?.text()
    == "cookie a is declared in two different ways"
  expect refusal([:set(too_late, "x")])?.text()
    == "cookie a would expire outside the years 1970 to 9999"
}
