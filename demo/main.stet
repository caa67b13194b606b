// A shop's response, in which two parts change cookies. Its arguments are the request's Cookie
// header and the cart's new contents. With none, it shows a cart of two pieces shrinking.

import cookieheaders { Attributes, Change, Cookie, Incoming }

const sample_request = "visits=2; cart=^2^b879e83a5038a569; cart.1=tea%2C%20; cart.2=scones"

fn count_visit(incoming: Incoming) -> List<Change> {
  visits = Cookie.declare("visits", Attributes { lifetime: :lasting(24h) })
  earlier = if incoming.read(visits) is :complete(text) { text.to_int() } else { none }

  // The client can send anything, so the count starts again if it makes no sense.
  [:set(visits, "{earlier?.checked_add(1) else 1}")]
}

fn update_cart(incoming: Incoming, contents: Str) -> List<Change> {
  cart = Cookie.declare("cart", Attributes { path: "/shop" })
  Console.print(match incoming.read(cart) {
    :complete(earlier) => "The cart held: {earlier}"
    :absent => "The cart was empty."
    :incomplete(_) => "The cart had lost a piece."
    :damaged | :ambiguous => "The cart couldn't be read."
  })

  if contents.is_empty() { [:clear(cart)] } else { [:set(cart, contents)] }
}

fn respond(cookie_header: [u8], contents: Str, now: Moment) {
  incoming = Incoming.parse(cookie_header)
  changes = count_visit(incoming) + update_cart(incoming, contents)
  for header in cookieheaders.headers(changes, incoming, now) {
    Console.print("Set-Cookie: {header}")
  }
}

fn main() -> u8 {
  match Env.args() {
    [] => respond(sample_request, "tea", Clock.now())
    [cookie_header, cart] if cart.utf8() is some(contents) =>
      respond(cookie_header, contents, Clock.now())
    else => {
      Log.line("usage: demo [COOKIE-HEADER CART]")
      return 2
    }
  }

  0
}
