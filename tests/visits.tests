// Plays whole visits through the model browser, using only the package's public names.

import cookieheaders { Attributes, Change, Cookie, Incoming, Lifetime, Reading, headers }
import ./browser { Browser }
import ./helpers { no_cookies, play_visit, request_from }

table Kind | lifetime: Duration? {
  login    | 1h
  cart     | none
  widget   | 2h
}

fn declared(kind: Kind) -> Cookie {
  match kind {
    :login => Cookie.declare("__Host-login", Attributes { lifetime: :lasting(1h) })
    :cart => Cookie.declare("cart", Attributes { path: "/shop", domain: "shop.example" })

    // Its name begins as the cart's pieces do.
    :widget => Cookie.declare("cart.1x", Attributes {
      lifetime: :lasting(2h),
      same_site: :cross_site,
      partitioned: true,
    })
  }
}

type Repetitions = Int where 0 <= it <= 60
data Value { text: Text, repetitions: Repetitions }

fn Value.expand(self) -> Text { @text.first_chars(20).repeat(@repetitions) }

type Wish = set(Kind, Value) | clear(Kind)
data Visit { minutes_later: u8, wishes: List<Wish>, spare_bytes: u8 }
data Wanted { value: Text, since: Moment, limit: Int }

test "the browser holds what was last asked for, and nothing else" (visits: List<Visit>) {
  var browser = Browser {}, wanted = Map<Kind, Wanted>()
  for visit in visits {
    browser.wait(1m * Int(visit.minutes_later))
    wanted.retain(
      (kind, it) => not (kind.lifetime is some(span) and it.since + span <= browser.now)
    )

    limit = 180 + Int(visit.spare_bytes)
    var changes = List<Change>()
    for wish in visit.wishes {
      match wish {
        :set(kind, value) => {
          changes.push(:set(declared(kind), value.expand()))
          wanted[kind] = Wanted { value: value.expand(), since: browser.now, limit }
        }
        :clear(kind) => {
          changes.push(:clear(declared(kind)))
          _ = wanted.swap_remove(kind)
        }
      }
    }

    play_visit(edit browser, changes, limit)
    expect_holds(browser, wanted)
  }
}

fn expect_holds(browser: Browser, wanted: Map<Kind, Wanted>) {
  incoming = request_from(browser)
  for kind in Kind.all {
    expected: Reading = if wanted.get(kind) is some(latest) {
      :complete(latest.value)
    } else {
      :absent
    }

    expect incoming.read(declared(kind)) == expected
  }

  // A browser that never saw the earlier values can't hold anything stale.
  var fresh = Browser {}
  for kind, latest in wanted {
    play_visit(edit fresh, [:set(declared(kind), latest.value)], latest.limit)
  }

  expect Set.of(browser.jar.keys()) == Set.of(fresh.jar.keys())
}

test "a value can shrink through every size" {
  unit = each("x", "😀", "a;é")
  var browser = Browser {}
  for copies in reverse 0..300 {
    value = unit.repeat(copies)
    play_visit(edit browser, [:set(declared(:cart), value)])
    expect_holds(browser, Map.of_pairs([
      (Kind.cart, Wanted { value, since: browser.now, limit: 200 }),
    ]))
  }
}

test "whichever cookie the browser evicts, the value is incomplete" (value: Value) {
  cart = declared(:cart)
  var browser = Browser {}
  play_visit(edit browser, [:set(cart, value.expand() + "x".repeat(200))])

  for number, identity in browser.jar.keys() {
    var forgetful = copy browser
    _ = forgetful.jar.swap_remove(identity)
    expect request_from(forgetful).read(cart) == :incomplete(number)

    play_visit(edit forgetful, [:clear(cart)])
    expect forgetful.jar.is_empty()
  }
}

test "overlapping responses never make a value that nobody set" (turns: [Bool; 12]) {
  cart = declared(:cart)
  values = ["a".repeat(500), "b".repeat(each(5, 300, 700)), "c".repeat(each(5, 300, 700))]
  var browser = Browser {}
  play_visit(edit browser, [:set(cart, values[0])])

  var responses =
    values[1..].map(value => headers([:set(cart, value)], request_from(browser), browser.now, 200))
  for turn in turns {
    edit response = responses[if turn { 1 } else { 0 }]
    if not response.is_empty() { browser.receive(response.remove(0)) }
    if request_from(browser).read(cart) is :complete(value) { expect values.has(value) }
  }
}

test "a request that doesn't carry the cookie can still replace it" {
  max_pieces: u8? = each(none, 4)
  cart = Cookie.declare("cart", Attributes { max_pieces })
  var browser = Browser {}
  play_visit(edit browser, [:set(cart, "x".repeat(400))])

  for header in headers([:set(cart, "y")], no_cookies, browser.now) { browser.receive(header) }

  expect request_from(browser).read(cart) == :complete("y")
  expect browser.jar.size == if max_pieces is none { 4 } else { 1 }
}

test "shrinking deletes the pieces that arrived just after the request left" {
  cart = declared(:cart)
  var browser = Browser {}
  earlier = headers([:set(cart, "x".repeat(300))], request_from(browser), browser.now, 200)
  for header in earlier[..2] { browser.receive(header) }
  incoming = request_from(browser)
  for header in earlier[2..] { browser.receive(header) }
  expect incoming.read(cart) == :incomplete(2)

  for header in headers([:set(cart, "y")], incoming, browser.now) { browser.receive(header) }
  expect browser.jar.keys().map(identity => identity.name) == ["cart"]
}

test "with the index, a change leaves nothing stale, whichever pieces were sent" (
  before: Value,
  after: Value?,
  sent_numbers: List<u8>,
) {
  cart = declared(:cart)
  var browser = Browser {}, fresh = Browser {}
  play_visit(edit browser, [:set(cart, before.expand() + "x".repeat(200))])

  names = ["cart"] + sent_numbers.map(number => "cart.{number}")
  var partial = copy browser
  partial.jar.retain((identity, _) => names.has(identity.name))

  change: Change = if after is some(value) { :set(cart, value.expand()) } else { :clear(cart) }
  for header in headers([change], request_from(partial), browser.now, 200) {
    browser.receive(header)
  }

  play_visit(edit fresh, [change])
  expect browser.jar == fresh.jar
}

test "no Cookie header can make a response fail" (parts: List<(u8, List<u8>)>) {
  starts = ["; cart=", "; cart=^", "; cart=^2^", "; cart.", "; cart.1=", "; cart.2=", ""]
  incoming = Incoming.parse(parts.flat_map(((pick, junk)) => concat([
    starts[Int(pick) % starts.size],
    junk,
  ])))

  cart = declared(:cart)
  _ = incoming.read(cart)
  expect headers([:clear(cart)], incoming, Moment.epoch(), 180).all(header => header.size <= 180)
}

// The claims call the package's own checksum, so they'd still hold if it skipped part of a value.
test "a change anywhere in a large value is noticed" {
  cart = declared(:cart)
  value = List.filled_by(4000, number => number.zero_pad(5)).join("")
  var browser = Browser {}
  play_visit(edit browser, [:set(cart, value)], 4096)
  expect browser.jar.size == 6 and request_from(browser).read(cart) == :complete(value)

  identities = browser.jar.keys()
  identity = identities[each(1..6)]
  neighbor = identities[if identity == identities[1] { 2 } else { 1 }]
  piece = copy browser.jar[identity].value
  all_but_last = piece[..piece.size - 1]
  for altered in ["x{piece[1..]}", "{all_but_last}x", "{all_but_last}", "{piece}0", ""] {
    browser.jar[identity].value = altered
    expect request_from(browser).read(cart) == :damaged
  }

  swapped = replace(edit browser.jar[neighbor].value, piece)
  browser.jar[identity].value = swapped
  expect request_from(browser).read(cart) == :damaged
}

// The longest ends with the year 9999.
type Seconds = Int where 1 <= it <= 251_602_300_799

test "a cookie stays for its whole lifetime, or at least 68 years, and no longer" (
  seconds: Seconds,
  value: Value,
) {
  var browser = Browser {}
  span = 1s * seconds
  lifetime = each(Lifetime.lasting(span), :until(browser.now + span))
  cookie = Cookie.declare("c", Attributes { lifetime })
  play_visit(edit browser, [:set(cookie, value.expand())])

  stay = min(span - 1s, 24h * 366 * 17 + 24h * 365 * 51)
  browser.wait(stay)
  expect request_from(browser).read(cookie) == :complete(value.expand())
  browser.wait(span - stay)
  expect browser.jar.is_empty()
}
