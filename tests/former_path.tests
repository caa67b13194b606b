// Examples of moving a cookie to another path, using only the package's public names.
// Budgets for moved cookies are in budget_moves.tests.

import cookieheaders {
  Attributes, Change, ChangeError, Cookie, Incoming, Reading, Repeats, headers,
}
import ./browser { Browser }
import ./helpers {
  Copies, deletion, expired, moved, no_cookies, now, play_visit, request_from, setting,
}

// ---- Which headers a move adds

test "a cookie is deleted under its former path only once it's changed" {
  sid = moved("sid")
  incoming = Incoming.parse("sid=ann")
  expect incoming.read(sid) == :complete("ann")
  expect headers([], incoming, now) == []
  expect headers([:set(sid, "bob")], incoming, now) == [
    "sid=bob; Path=/; SameSite=Lax; Secure; HttpOnly",
    "sid=; Max-Age=0; Expires=Thu, 01 Jan 1970 00:00:00 GMT; Path=/shop; SameSite=Lax; Secure; HttpOnly",
  ]
}

test "signing out removes both copies, even if neither was sent" {
  sid = moved("sid")
  var browser = Browser {}
  browser.receive(setting("sid=ann", "/shop"))
  browser.receive(setting("sid=bob"))
  expect browser.cookie_header() == "sid=ann; sid=bob"
    and request_from(browser).read(sid) == :ambiguous

  written = headers([:clear(sid)], each(request_from(browser), no_cookies), now)
  expect written == [deletion("sid", "/"), deletion("sid", "/shop")]
  for header in written { browser.receive(header) }
  expect request_from(browser).read(sid) == :absent
}

test "a set whose deadline has come removes both copies" {
  sid = Cookie.declare("sid", Attributes { former_path: "/shop", lifetime: :until(now) })
  expect headers([:set(sid, "bob")], no_cookies, now)
    == [deletion("sid", "/"), deletion("sid", "/shop")]
}

test "the known pieces go from the former path, and so do those that the new value needs" {
  incoming = Incoming.parse("cart=^2^0123456789abcdef; cart.1=aa")
  former = ["cart", "cart.1", "cart.2"].map(name => deletion(name, "/shop"))

  large = "x".repeat(9000)
  current = headers([:set(Cookie.declare("cart"), large)], no_cookies, now)
  expect current.map(line => "{line.cut('=').0}") == ["cart", "cart.1", "cart.2", "cart.3"]
  expect headers([:set(moved("cart"), large)], incoming, now)
    == current + former + [deletion("cart.3", "/shop")]

  expect headers([:set(moved("cart"), "tea")], incoming, now)
    == [setting("cart=tea"), deletion("cart.1", "/"), deletion("cart.2", "/")] + former
}

test "the added headers have the other attributes, and come before the next cookie's" {
  cart = Cookie.declare("cart", Attributes {
    path: "/store",
    former_path: "/shop",
    domain: "shop.example",
    same_site: :strict,
    max_pieces: 1,
  })

  rest = "Domain=shop.example; SameSite=Strict; Secure; HttpOnly"
  expect headers([:set(cart, "tea"), :set(Cookie.declare("tip"), "1")], no_cookies, now) == [
    "cart=tea; Path=/store; {rest}",
    "cart.1=; {expired}; Path=/store; {rest}",
    "cart=; {expired}; Path=/shop; {rest}",
    "cart.1=; {expired}; Path=/shop; {rest}",
    setting("tip=1"),
  ]
}

test "the added headers delete what's set, and then the rest of what the old clear would" (
  listed: u8?,
  sent: List<u8>,
  size: u8?,
) {
  var request = sent.map(number => "cart.{number}=x").join("; ")
  if listed is some(count) { request += "; cart=^{count}^0" }
  incoming = Incoming.parse(request)

  changes = [moved("cart"), Cookie.declare("cart")].map(cart => if size is some(count) {
    Change.set(cart, "xyz".repeat(count))
  } else {
    :clear(cart)
  })

  old_cart = Cookie.declare("cart", Attributes { path: "/shop" })
  current = headers(changes[1..], incoming, now, 200)
  var added = [deletion("cart", "/shop")]
    + current
      .filter(line => line.starts_with("cart.") and not line.contains(expired))
      .map(line => deletion(line.cut('=').0, "/shop"))
  for line in headers([:clear(old_cart)], incoming, now, 200) { added.push_unique(line) }
  expect headers(changes[..1], incoming, now, 200) == current + added
}

test "a former path that's exactly the path adds no headers, so the value stays" {
  (name, path): (Text, Text) = each(("sid", "/"), ("__Host-sid", "/"), ("sid", "/shop"))
  sid = Cookie.declare(name, Attributes { path, former_path: path })
  expect headers([:set(sid, "bob")], no_cookies, now) == [setting("{name}=bob", path)]

  value = "x".repeat(each(5, 500))
  var browser = Browser {}
  play_visit(edit browser, [:set(sid, value)])
  expect request_from(browser).read(sid) == :complete(value)

  plain = Cookie.declare(name, Attributes { path })
  incoming = request_from(browser)
  expect headers([:set(sid, "y")], incoming, now) == headers([:set(plain, "y")], incoming, now)
  expect headers([:clear(sid)], incoming, now) == headers([:clear(plain)], incoming, now)
}

// ---- Refusals

test "two changes conflict unless they have the same former path" {
  other = Cookie.declare("sid", Attributes { former_path: each("/old", none) })
  expect headers([:set(moved("sid"), "bob"), :clear(other)], no_cookies, now) fails ChangeError {
    name: "sid",
    reason: :conflicting_declarations,
  }
}

test "a refusal asks for the least limit that suits both paths" {
  a = Cookie.declare(
    "a",
    each(
      Attributes { path: "/", former_path: "/shop" },
      Attributes { path: "/shop", former_path: "/" },
    ),
  )

  changes = [each(Change.set(a, "x"), Change.set(a, "x".repeat(500)), Change.clear(a))]
  incoming = Incoming.parse(each("", "a.{Int.max_value()}=x"))
  expect headers(changes, incoming, now, 116).all(line => line.size <= 116)
  expect headers(changes, incoming, now, each(0, 111, 112, 115)) fails ChangeError {
    name: "a",
    reason: :limit_too_small(116),
  }
}

test "a limit that's too small for the former path is refused before the value is" {
  a = Cookie.declare("a", Attributes { former_path: "/shop", max_pieces: 0 })
  expect headers([:set(a, "x".repeat(500))], no_cookies, now, 115) fails ChangeError {
    name: "a",
    reason: :limit_too_small(116),
  }
}

// ---- What a returning visitor ends up with

// A value of no copies stands for clearing the cart.
data Step { is_at_home: Bool, copies: Copies }

test "a returning visitor ends up with just what a new one would have" (
  old_copies: Copies,
  steps: List<Step>,
  has_max_pieces: Bool,
) {
  (from, to): (Text, Text) = each(("/shop", "/"), ("/", "/shop"))
  max_pieces: u8? = if has_max_pieces { 8 } else { none }
  shared = Attributes { domain: "shop.example", partitioned: true, max_pieces }
  cart = Cookie.declare("cart", Attributes { ..shared, path: to, former_path: from })

  var browser = Browser {}
  old_cart = Cookie.declare("cart", Attributes { ..shared, path: from })
  play_visit(edit browser, [:set(old_cart, "a".repeat(100 * old_copies))])

  for step in steps {
    value = "b".repeat(100 * step.copies)
    change: Change = if value.is_empty() { :clear(cart) } else { :set(cart, value) }
    browser.path = if step.is_at_home { "/" } else { "/shop/cart" }

    var cleared = copy browser
    play_visit(edit cleared, [:clear(old_cart)])
    play_visit(edit browser, [change])
    expect browser.jar.all((identity, _) => identity.scope.path == to or cleared.jar.has(identity))

    if not value.is_empty() {
      expect request_from(Browser { ..browser, path: "/shop" }).read(cart) == :complete(value)
    }

    // Otherwise a change from outside /shop may have left pieces there.
    if has_max_pieces or not step.is_at_home {
      var fresh = Browser {}
      play_visit(edit fresh, [change])
      expected: Reading = if value.is_empty() { :absent } else { :complete(value) }
      expect browser.jar == fresh.jar and request_from(fresh).read(cart) == expected
    }
  }
}

test "higher old pieces that a change couldn't see stay unread, until a change that sees them" {
  cart = moved("cart")
  value = "b".repeat(200)
  var browser = Browser { path: "/" }
  play_visit(edit browser, [
    :set(Cookie.declare("cart", Attributes { path: "/shop" }), "a".repeat(500)),
  ])
  play_visit(edit browser, [:set(cart, value)])

  browser.path = "/shop"
  expect browser.jar.keys().filter(it => it.scope.path == "/shop").map(it => it.name)
    == ["cart.3", "cart.4"]
  expect request_from(browser).read(cart) == :complete(value)
  expect Incoming.parse(browser.cookie_header(), :keep_first).read(cart) == :complete(value)

  play_visit(edit browser, [:set(cart, value)])
  expect request_from(browser).read(cart) == :complete(value)
  expect browser.jar.all((identity, _) => identity.scope.path == "/")
}

// A pair under the former path, and whether the request shows it. Number 0 is the name itself.
data Held { number: Copies, content: Content, is_sent: Bool }

table Content | text: Str {
  letters     | "old"
  index       | "^2^0123456789abcdef"
  empty       | ""
}

test "a value reads back, whatever the former path held and the request showed" (
  held: List<Held>,
  copies: Copies,
  repeats: Repeats,
) {
  (from, to): (Text, Text) = each(("/shop", "/"), ("/", "/shop"))
  var browser = Browser {}, sent = List<Text>()
  for it in held {
    name: Text = if it.number == 0 { "cart" } else { "cart.{it.number}" }
    browser.receive(setting("{name}={it.content.text}", from))
    if it.is_sent { sent.push("{name}={it.content.text}") }
  }

  cart = Cookie.declare("cart", Attributes { path: to, former_path: from })
  value = "b".repeat(100 * copies)
  written = headers([:set(cart, value)], Incoming.parse(sent.join("; ")), now, 200)
  for header in written { browser.receive(header) }
  expect Incoming.parse(browser.cookie_header(), repeats).read(cart) == :complete(value)
  expect Set.of(written).size == written.size
}

// ---- Paths that look alike

test "a path that differs only in case or a last slash is another path" {
  path: Text = each("/shop/", "/Shop")
  var browser = Browser {}
  browser.receive(setting("sid=ann", path))
  play_visit(edit browser, [
    :set(Cookie.declare("sid", Attributes { path: "/shop", former_path: path }), "bob"),
  ])
  expect browser.jar.size == 1 and browser.cookie_header() == "sid=bob"
}

test "the deletion comes first just if the paths differ only in case or in slashes at the end" {
  (path, former_path, is_first): (Text, Text, Bool) = each(
    ("/shop", "/shop/", true),
    ("/shop/", "/shop", true),
    ("/shop", "/Shop", true),
    ("/shop", "/SHOP//", true),
    ("/", "//", true),
    ("/shop", "/shops", false),
    ("/shop", "//shop", false),
    ("/shop/a", "/shop//a", false),
  )

  sid = Cookie.declare("sid", Attributes { path, former_path })
  (change, current) = each(
    (Change.set(sid, "bob"), setting("sid=bob", path)),
    (Change.clear(sid), deletion("sid", path)),
  )

  former = deletion("sid", former_path)
  expected: List<Text> = if is_first { [former, current] } else { [current, former] }
  expect headers([change], no_cookies, now) == expected
}

test "deletions that come first come straight before their own cookie's other headers" {
  value = "x".repeat(5000)
  current =
    headers([:set(Cookie.declare("c", Attributes { path: "/shop" }), value)], no_cookies, now)
  expect current.map(line => "{line.cut('=').0}") == ["c", "c.1", "c.2"]

  c = Cookie.declare("c", Attributes { path: "/shop", former_path: "/shop/" })
  expect headers([:set(Cookie.declare("tip"), "1"), :set(c, value)], no_cookies, now)
    == [setting("tip=1")] + ["c", "c.1", "c.2"].map(name => deletion(name, "/shop/")) + current
}

test "deletions that come first include the pieces that were sent or are within max_pieces" {
  value = "x".repeat(5000)
  settings =
    headers([:set(Cookie.declare("c", Attributes { path: "/shop" }), value)], no_cookies, now)
  expect settings.map(line => "{line.cut('=').0}") == ["c", "c.1", "c.2"]

  c = Cookie.declare("c", Attributes { path: "/shop", former_path: "/Shop", max_pieces: 3 })
  expect headers([:set(c, value)], Incoming.parse("c.7=z"), now)
    == ["c", "c.1", "c.2", "c.3", "c.7"].map(name => deletion(name, "/Shop"))
      + settings
      + [deletion("c.3", "/shop"), deletion("c.7", "/shop")]
}

table Spelling | path: Str {
  root         | "/"
  two_slashes  | "//"
  shop         | "/shop"
  folder       | "/shop/"
  capital      | "/Shop"
  all_capitals | "/SHOP/"
  doubled      | "/shop//"
  plural       | "/shops"
}

test "a value survives its own response, even in a client that confuses paths" (
  old_copies: Copies,
  copies: Copies,
  has_max_pieces: Bool,
  confuses_paths: Bool,
) {
  (path, former_path) = (each(Spelling.all).path, each(Spelling.all).path)
  var browser = Browser { path, confuses_paths }
  old_cart = Cookie.declare("cart", Attributes { path: former_path })
  if old_copies > 0 {
    play_visit(edit browser, [:set(old_cart, "a".repeat(100 * old_copies))])
  }

  cart = Cookie.declare("cart", Attributes {
    path,
    former_path,
    max_pieces: if has_max_pieces { 8 } else { none },
  })

  value = "b".repeat(100 * copies)
  play_visit(edit browser, [:set(cart, value)])
  expect request_from(browser).read(cart) == :complete(value)
}
