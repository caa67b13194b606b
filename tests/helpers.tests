// What the tests share. It spells out headers by itself, and uses only the package's public names.

import cookieheaders { Attributes, Change, Cookie, Incoming, headers }
import ./browser { Browser }

pub const now = Browser {}.now  // Fri, 15 Jan 2027 08:00:00 GMT
pub const no_cookies = Incoming.parse("")

// How a header ends if the cookie has the default protections, and the default path too.
pub const protections = "SameSite=Lax; Secure; HttpOnly"
pub const defaults = "Path=/; {protections}"

pub const expired = "Max-Age=0; Expires=Thu, 01 Jan 1970 00:00:00 GMT"

pub fn setting(pair: Str, path: Str = "/") -> Text { "{pair}; Path={path}; {protections}" }

pub fn deletion(name: Str, path: Str = "/") -> Text { setting("{name}=; {expired}", path) }

// A cookie that has moved from /shop to /.
pub fn moved(name: Str) -> Cookie { Cookie.declare(name, Attributes { former_path: "/shop" }) }

// A value's size in hundreds of bytes. Under `small_limit`, that gives from no pieces to four.
pub type Copies = Int where 0 <= it <= 5

const small_limit = 200

pub fn request_from(browser: Browser) -> Incoming { Incoming.parse(browser.cookie_header()) }

// Sends a request, and takes the response that makes these changes.
pub fn play_visit(edit browser: Browser, changes: [Change], limit: Int = small_limit) {
  for header in headers(changes, request_from(browser), browser.now, limit) {
    expect header.size <= limit and header.bytes.all(c => c is ' '..='~')
    browser.receive(header)
  }
}
