import ./tests/browser { Browser }

// The laws would say nothing if no browser could meet their condition.
test "the model browser obeys headers as the laws suppose" {
  cart = Cookie.declare("cart", Attributes {
    lifetime: each(:session, :lasting(1h)),
    former_path: each(none, "/", "//", "/shop"),
  })

  var browser = Browser {}
  if cart.attributes.former_path is some(path) { browser.receive("cart=old; Path={path}") }
  for change in [
    Change.set(cart, "a=; é".repeat(50)),
    :set(cart, "b".repeat(200)),
    :set(cart, ""),
    :clear(cart),
  ] {
    before = browser.cookie_header()
    lines = headers([change], Incoming.parse(before), browser.now, 200)
    for line in lines { browser.receive(line) }
    claim obeys(browser.cookie_header(), lines) and not obeys(before, lines)
  }
}
