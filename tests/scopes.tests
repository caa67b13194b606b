// Plays visits in which one name is declared under several scopes. A request doesn't say which
// scope a cookie came from, so their pieces arrive mixed together.

import cookieheaders { Attributes, Change, Cookie, Incoming, Reading, Repeats, headers }
import ./browser { Browser, Identity, Scope, Stored }
import ./helpers { Copies, no_cookies, play_visit }

table Page | host: Str         | path: Str {
  home     | "shop.example"    | "/"
  shop     | "shop.example"    | "/shop/cart"
  eu_home  | "eu.shop.example" | "/"
  eu_shop  | "eu.shop.example" | "/shop/cart"
}

// Four declarations of the name "cart".
table Cart    | path: Str | is_host_only: Bool {
  host_root   | "/"       | true
  host_shop   | "/shop"   | true
  domain_root | "/"       | false
  domain_shop | "/shop"   | false
}

table is_sent_to(cart: Cart, page: Page) -> Bool {
  _            | :shop    => true
  :domain_root | _        => true
  :host_root   | :home    => true
  :domain_shop | :eu_shop => true
  _            | _        => false
}

fn Cart.declare(self, max_pieces: u8? = none) -> Cookie {
  domain: Text? = if @is_host_only { none } else { "shop.example" }
  Cookie.declare("cart", Attributes { path: @path, domain, max_pieces })
}

fn Browser.request_to(self, page: Page, repeats: Repeats = :report) -> Incoming {
  Incoming.parse(Browser { ..self, host: page.host, path: page.path }.cookie_header(), repeats)
}

fn Browser.read_at(self, page: Page, repeats: Repeats = :report) -> Reading {
  @request_to(page, repeats).read(Cookie.declare("cart"))
}

fn Browser.change_at(edit self, page: Page, change: Change) {
  (@host, @path) = (page.host, page.path)
  play_visit(edit self, [change])
}

fn Browser.stored_for(self, cart: Cart) -> Map<Identity, Stored> {
  scope = Scope { domain: "shop.example", is_host_only: cart.is_host_only, path: cart.path }
  var stored = copy @jar
  stored.retain((identity, _) => identity.scope == scope)
  stored
}

// A value of no copies stands for clearing the cart.
data Step { cart: Cart, is_at_home: Bool, copies: Copies }

test "carts under several scopes are kept apart" (steps: List<Step>, has_max_pieces: Bool) {
  var browser = Browser {}, wanted = Map<Cart, Text>()
  for at, step in steps {
    cookie = step.cart.declare(if has_max_pieces { 8 } else { none })
    page: Page = if step.is_at_home { :home } else { :shop }

    // No two steps' values have a whole piece in common.
    value = "{at.zero_pad(9)}-".repeat(10 * step.copies)
    change: Change = if value.is_empty() { :clear(cookie) } else { :set(cookie, value) }
    if value.is_empty() { _ = wanted.swap_remove(step.cart) } else { wanted[step.cart] = value }

    before = copy browser
    browser.change_at(page, change)
    for other in Cart.all {
      if other != step.cart { expect browser.stored_for(other) == before.stored_for(other) }
    }

    if has_max_pieces or is_sent_to(step.cart, page) {
      var fresh = Browser {}
      fresh.change_at(page, change)
      expect browser.stored_for(step.cart) == fresh.jar
    }

    for next in Page.all {
      sent = Cart.all.filter(cart => wanted.has(cart) and is_sent_to(cart, next))
      expect_no_mix(browser, next, sent.map(cart => wanted[cart]))

      // Otherwise a change from outside a cart's path may have left pieces behind.
      if has_max_pieces or steps[..=at].all(it => is_sent_to(it.cart, :home) or not it.is_at_home) {
        expect_exact_readings(browser, next, sent, wanted)
      }
    }
  }
}

fn expect_no_mix(browser: Browser, page: Page, values: [Text]) {
  if browser.read_at(page) is :complete(value) { expect values == [value] }
  if browser.read_at(page, :keep_first) is :complete(value) { expect values.has(value) }
}

fn expect_exact_readings(browser: Browser, page: Page, sent: [Cart], wanted: Map<Cart, Text>) {
  expected: Reading = match sent {
    [] => :absent
    [only] => :complete(wanted[only])
    else => :ambiguous
  }

  expect browser.read_at(page) == expected
  if sent.filter(cart => sent.all(other => other.path.size <= cart.path.size)) is [nearest] {
    expect browser.read_at(page, :keep_first) == :complete(wanted[nearest])
  }
}

test "two scopes conflict just when a browser would keep two cookies" {
  domains: List<Text?> = [
    none,
    "shop.example",
    ".shop.example",
    "SHOP.example",
    "eu.shop.example",
    ".EU.Shop.Example",
  ]

  changes = ["first", "second"].map(
    value => Change.set(
      Cookie.declare("cart", Attributes { domain: each(domains), path: each("/a", "/a/", "/A") }),
      value,
    )
  )

  var apart = Browser {}
  for change in changes { apart.change_at(:eu_shop, change) }
  if apart.jar.size == 1 {
    var together = Browser { host: apart.host }
    for header in headers(changes, no_cookies, together.now) { together.receive(header) }
    expect together.jar == apart.jar
  } else {
    expect headers(changes, no_cookies, apart.now) fails cookieheaders.ChangeError {
      name: "cart",
      reason: :conflicting_declarations,
    }
  }
}

test "a cookie moves to another scope by two calls in one response" {
  from = each(Cart.all)
  to = each(Cart.all)
  var browser = Browser {}, fresh = Browser {}
  browser.change_at(:shop, :set(from.declare(), "a".repeat(500)))

  value = "b".repeat(each(5, 300))
  incoming = browser.request_to(:shop)
  for change in [Change.clear(from.declare()), :set(to.declare(), value)] {
    for header in headers([change], incoming, browser.now, 200) { browser.receive(header) }
  }

  fresh.change_at(:shop, :set(to.declare(), value))
  expect browser.jar == fresh.jar and browser.read_at(:shop) == :complete(value)
}

test "pieces that were left from outside their path go at the next change within it" {
  cart = Cart.host_shop.declare()
  var browser = Browser {}
  browser.change_at(:shop, :set(cart, "a".repeat(500)))

  browser.change_at(:home, :clear(cart))
  expect browser.read_at(:shop) == :incomplete(0)

  browser.change_at(:shop, :clear(cart))
  expect browser.jar.is_empty()
}

test "another scope's piece can't stand in for a missing one" {
  var browser = Browser {}
  browser.change_at(:shop, :set(Cart.host_root.declare(), "a".repeat(500)))
  browser.change_at(:shop, :set(Cart.host_shop.declare(), "b".repeat(500)))
  browser.jar.retain((it, _) => not (it.name == "cart.2" and it.scope.path == "/shop"))

  expect browser.read_at(:shop) == :ambiguous
  expect browser.read_at(:shop, :keep_first) == :damaged
}

test "with equal paths, the first index and the first pieces may be from different scopes" {
  var browser = Browser {}
  browser.change_at(:shop, :set(Cart.host_root.declare(), "a"))
  browser.change_at(:shop, :set(Cart.domain_root.declare(), "b".repeat(500)))
  browser.change_at(:shop, :set(Cart.host_root.declare(), "a".repeat(500)))
  expect browser.read_at(:shop, :keep_first) == :damaged
}
