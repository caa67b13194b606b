# cookieheaders

This Stet package writes the `Set-Cookie` headers that bring a browser's cookies to the state that you
want. Use it when several parts of a web application change cookies in one response, or when a value can
be too large for one cookie. It combines the changes, splits large values into numbered pieces, deletes
pieces that are no longer needed, and puts values back together from a later request.

It does no input or output, and needs no permissions. Your server gives it the Cookie header, and sends
the headers that it returns. **Stet's standard HTTP server only allows that with opt-outs,** as shown
[below](#in-the-standard-http-server). Read the [limits](#limits) before you keep a secret or a large
value in a cookie.

## Getting started

Make a program with `stet new shop tool empty`. In its folder, run
`stet add PATH-TO-THIS-FOLDER local/cookieheaders`, replace src/main.stet with the following, and
`stet run` it.

```stet
import local/cookieheaders { Attributes, Change, Cookie, Incoming }

fn main() {
  cart = Cookie.declare("cart", Attributes { path: "/shop" })
  notice = Cookie.declare("notice")

  // Pass the request's Cookie header. In this one, the cart is in two pieces.
  incoming =
    Incoming.parse("notice=saved; cart=^2^b879e83a5038a569; cart.1=tea%2C%20; cart.2=scones")
  match incoming.read(cart) {
    :complete(value) => Console.print("The cart holds {value}.")
    :absent => Console.print("There's no cart.")
    :incomplete(number) => Console.print("Piece {number} is missing.")
    :damaged | :ambiguous => Console.print("The cart can't be read.")
  }

  // Each part of the application adds its changes. The last one to each cookie wins.
  var changes = List<Change>()
  changes.push(:set(cart, "green tea"))
  changes.push(:clear(notice))

  for header in cookieheaders.headers(changes, incoming, Clock.now()) {
    Console.print("Set-Cookie: {header}")
  }
}
```

The new value fits in one cookie, so the old pieces are deleted. It prints:

```text
The cart holds tea, scones.
Set-Cookie: cart=green%20tea; Path=/shop; SameSite=Lax; Secure; HttpOnly
Set-Cookie: cart.1=; Max-Age=0; Expires=Thu, 01 Jan 1970 00:00:00 GMT; Path=/shop; SameSite=Lax; Secure; HttpOnly
Set-Cookie: cart.2=; Max-Age=0; Expires=Thu, 01 Jan 1970 00:00:00 GMT; Path=/shop; SameSite=Lax; Secure; HttpOnly
Set-Cookie: notice=; Max-Age=0; Expires=Thu, 01 Jan 1970 00:00:00 GMT; Path=/; SameSite=Lax; Secure; HttpOnly
```

Call `headers` once for each response. demo/main.stet is another program to start from.

## Declaring a cookie

| Attribute | Default | Otherwise |
|-|-|-|
| `path` | `"/"` | |
| `former_path` | none | The path that it had before it moved. See below |
| `domain` | none, for this host alone | A host name, which includes its subdomains |
| `lifetime` | `:session` | `:lasting(duration)` or `:until(moment)` |
| `secure`, `http_only` | true | |
| `same_site` | `:lax` | `:strict`, or `:cross_site` for SameSite=None |
| `partitioned` | false | |
| `max_pieces` | none | 0 to 255. See below |

`Cookie.declare` fails with a `DeclarationError` for a malformed name, path, former path or domain, a
lifetime under a second, or a name like a piece's, such as `cart.1`. It also refuses these
contradictions:
- Not secure, but cross-site, partitioned, or named `__Secure-…`, `__Host-…` or `__Http-…`.
- Named `__Host-…`, with a domain, or with a path or former path other than `/`.
- Named `__Http-…` or `__Host-Http-…`, but not HTTP-only.

## Reading a value

`Incoming.parse` takes the request's Cookie header, and never fails. `incoming.read(cookie)` then returns
one of these:

| Reading | What it means |
|-|-|
| `:complete(value)` | This is the value that the browser sent |
| `:absent` | The browser sent neither the cookie nor any of its pieces |
| `:incomplete(number)` | This piece of a split value is missing. The number is 0 if it's the index |
| `:damaged` | The value can't be decoded, or its pieces don't belong together |
| `:ambiguous` | A name was sent twice with different contents. To read the first, pass `:keep_first` to `Incoming.parse` |

## Writing headers

`headers(changes, incoming, now, size_limit = 4096)` returns the headers' values. The limit counts the
name, value and attributes, but not `Set-Cookie: `. A limit above 4096 acts as 4096, since browsers may
drop larger cookies. The call fails with a `ChangeError`, which has the cookie's `name` and a `reason`:

| Reason | When |
|-|-|
| `:conflicting_declarations` | Two changes to one name differ in an attribute other than the lifetime |
| `:limit_too_small(needed)` | The limit leaves no room to split this cookie or delete its pieces, also under its former path |
| `:too_many_pieces(needed)` | The value needs more than `max_pieces` |
| `:expiry_out_of_range` | The cookie would expire outside the years 1970 to 9999 |
| `:over_budget(size)` | Only with a budget: the next Cookie header would reach this size. See below |

A Max-Age over 2147483647 seconds, about 68 years, is written as that, since some clients would lose the
cookie at once. Expires still has the date that was asked for.

## Large values

Values are percent-encoded. One that doesn't fit goes in `cart.1`, `cart.2` and so on, and `cart` holds
an index: the number of pieces and a checksum. The checksum makes a mix of two values read as
`:damaged`.

Declare `max_pieces` for a cookie that can grow large, if either of these applies:
- **It may be changed by a request that doesn't carry it,** such as one outside its path or from another
  site. Ordinarily only the pieces that `incoming` has, or that its index lists, are deleted. Others
  are never read as part of a later value, but they stay in the browser. With `max_pieces`, each change
  deletes every unused piece up to that number, sent or not.
- **Visitors control its size.** Many servers refuse a Cookie header of over 8 KB, about two full pieces.

## Moving a cookie to another path

If you only change a cookie's path, returning visitors keep the old copy, and its value comes back after
they sign out. So name the old path as the `former_path`:

```stet
import local/cookieheaders { Attributes, Cookie, Incoming }

fn main() {
  sid = Cookie.declare("sid", Attributes { path: "/", former_path: "/shop" })

  for header in cookieheaders.headers([:set(sid, "bob")], Incoming.parse("sid=ann"), Clock.now()) {
    Console.print("Set-Cookie: {header}")
  }
}
```

This sets sid under /, and deletes it under /shop:

```text
Set-Cookie: sid=bob; Path=/; SameSite=Lax; Secure; HttpOnly
Set-Cookie: sid=; Max-Age=0; Expires=Thu, 01 Jan 1970 00:00:00 GMT; Path=/shop; SameSite=Lax; Secure; HttpOnly
```

Whenever the cookie is set, cleared or given up, its headers are followed by those that would clear it
under the former path, even if the request didn't carry it. Each piece that it sets is deleted there
too, so the new value reads back whatever the old one was.
- Reading is unchanged, so the old copy is still read until the cookie is next changed.
- All changes to the name need the same former path, or they conflict.
- If the two paths look alike, the former path's deletions come straight before the cookie's other
  headers instead. That's when they differ only in letter case, in slashes at the end, or in both, as
  /shop and `/Shop/` do. curl takes those as one path, so a later deletion would remove the new value.
- A former path that's exactly the path is accepted, and adds no headers.
- If the old value may have had pieces, declare `max_pieces` too. The [limits](#limits) say why.

## Keeping the next request within a budget

Cookies that each fit can still add up to a Cookie header that a server refuses, which locks the
visitor out. To prevent that, call
`headers_within_budget(changes, incoming, now, budget, expendable = [], size_limit = 4096)` in place of
`headers`. The budget is in bytes, and doesn't count `Cookie: `.

```stet
import local/cookieheaders { Change, Cookie, Incoming, headers_within_budget }

fn main() {
  incoming = Incoming.parse("tip=1; seen=0123456789; sid=abc")
  changes = [Change.set(Cookie.declare("cart"), "tea")]

  // These may be cleared to make room. The least valuable comes first.
  expendable = [Cookie.declare("tip"), Cookie.declare("seen")]

  // A real budget is a little under your server's limit, such as 8000.
  answer = headers_within_budget(changes, incoming, Clock.now(), 33, expendable)

  for header in answer.headers { Console.print("Set-Cookie: {header}") }
  Console.print("gave up {answer.given_up}, and expect {answer.expected_size} bytes")
}
```

Deleting seen makes enough room, so tip is kept:

```text
Set-Cookie: cart=tea; Path=/; SameSite=Lax; Secure; HttpOnly
Set-Cookie: seen=; Max-Age=0; Expires=Thu, 01 Jan 1970 00:00:00 GMT; Path=/; SameSite=Lax; Secure; HttpOnly
gave up ["seen"], and expect 24 bytes
```

**Counting.** A request's size counts every part between semicolons that isn't empty, without the
whitespace at its ends, plus two bytes between parts. That includes repeats, malformed parts and other
applications' cookies. For the expected size, each header removes the shortest sent pair of its name
that's left, if any, and each that sets adds its `name=content` as written, whatever its scope.

**Giving up** a cookie is a `:clear` of it after your changes, so it goes with its pieces, even if this
response set it.
1. While the size is over the budget, the next listed cookie is given up, unless that would save nothing.
2. Then each of those is spared, last to first, if the size fits the budget with it kept.
3. A size that's still over is answered if it's no larger than the request's, so a sign-out still works.
4. Otherwise the call fails with `:over_budget(size)`. It names the changed cookie, not expendable, that
   adds the most bytes net of those it removes, or on a tie the one changed first.

The changes are first refused as `headers` would refuse them. Then the list is, if clearing all of it
after them would be, even when there's room to spare.

## In the standard HTTP server

`server/http` keeps the Cookie header from a route, and refuses a Set-Cookie header that's added by
hand. This server opts out of both. Run `stet new shop server empty`, add this package in that folder,
replace src/main.stet with the following, and `stet run` it.

```stet
import error
import settings
import local/cookieheaders { Change, Cookie, Incoming, headers_within_budget }
import server/auth
import server/http { Request, Response, SignedIn }
import server/verbs { Verbs }

const cart = Cookie.declare("cart")

fn cookies_of(request: Request) -> Incoming {
  Incoming.parse(http.any_wire(request).headers.get("cookie") else "")
}

fn show_cart(_: SignedIn<()>, request: Request) -> Response {
  match cookies_of(request).read(cart) {
    :complete(contents) => http.text(200, contents)
    else => http.text(404, "there's no cart that can be read")
  }
}

fn set_cart(_: SignedIn<()>, request: Request, body: http.Body) -> Response {
  contents = body.bytes.utf8() else fail error.bad_request("the cart must be text")
  changes = [Change.set(cart, contents)]
  answer = headers_within_budget(changes, cookies_of(request), Clock.now(), 8000) catch _ {
    fail error.bad_request("there's no room for this cart")
  }

  http.any_relay_trusted(204, answer.headers.map(line => ("set-cookie", line[..])), [])
}

// Only a signed-in route is given the Cookie header, so every visitor is signed in as a guest.
fn admit_guest(_: http.SignInRequest) -> auth.SignIn<()> { auth.any_guest((), :unknown) }

fn add_routes(edit router: http.Router<()>) {
  router.with(http.Options { caller_kinds: ["guest"] }, guests => guests.any_path(routes => {
    routes.read("GET /cart", show_cart)
    routes.write("POST /cart", set_cart)
  }))
}

fn main() {
  port = settings.port("PORT") else 8080
  http.serve("127.0.0.1", port, http.Config {}, admit_guest, http.json_errors, add_routes)
}
```

`curl -b jar -c jar -d tea localhost:8080/cart` sets the cart, and `curl -b jar localhost:8080/cart`
reads it. Beyond your own machine, serve it over HTTPS, since the cookie is Secure.

**Each of its four opt-outs gives up a protection:**

| Opt-out | What you give up |
|-|-|
| `http.any_wire` | Credentials are no longer kept from your code. It has every cookie and the Authorization header as plain text, and nothing stops it from logging them or sending them on |
| `http.any_relay_trusted` | The server no longer chooses a cookie's attributes, or vets that response's headers. They could set any cookie, redirect anywhere or let other sites read it, so pass only this package's headers and your own constants |
| `auth.any_guest` | Nobody is authenticated. Anyone can call these routes, though they take a `SignedIn`, and with no limit on an address's rate of writes. A visitor can forge any value |
| `Router.any_path`, which guests need | These routes may be given ambiguous paths, such as those with `//` or `%2F`, and a stricter route doesn't protect a path from them. Check the path yourself in any that you add with a wildcard |

A form on another site still can't post to it. The sample reads just the first Cookie header, so a proxy
in front has to join those of an HTTP/2 request. If you don't need split values, former paths or
budgets, the server's own `http.Cookie` needs no opt-out.

## Limits

**Values**
- A checksum is no signature, so sign or encrypt whatever a visitor mustn't forge.
- Only a split value has a checksum, so an unsplit one that's cut short can read as complete.
- **Without `max_pieces`, signing out from outside a cookie's path leaves every piece of a split secret
  in the browser.** Only the index goes. The cookie then reads as `:incomplete(0)`, but its pieces are
  still sent, until a change that sees them. Pieces also stay when SameSite holds the cookie back, when
  another response lands first, and when a client cuts its Cookie header short, as curl does at 8 KB.
- Without `max_pieces`, only a budget limits a value's size. 1 MB takes 248 cookies, which is more than
  a browser keeps for a site, so it may evict others.

**Scopes and moves**
- The package doesn't know your site's address. A browser silently drops a cookie whose domain doesn't
  cover the host that set it, or is a public suffix such as `com`.
- If a request carries one name from two scopes, their pieces can't be told apart. A value may then read
  as `:ambiguous` or `:damaged`, even with `:keep_first`, and even if it has lost a piece.
- Deletions under a former path have the cookie's present attributes, so they can miss an old copy whose
  `domain` or `partitioned` was different. To move a cookie to another domain, clear the old declaration
  in one call of `headers`, and set the new one in another.
- A request from outside the former path doesn't show the old pieces. So without `max_pieces`, those
  higher than the new value's stay, until a change that sees them. They're never read as part of a value,
  though they make a cleared cookie read as `:incomplete(0)` there.

**Budgets**
- **A budget can't see cookies that weren't sent, or tell which scope a sent one has.** The real size can
  then be over it, so leave room for any cookies that only other paths or hosts get.
- That includes old pieces that stay under a former path. If 9,000 letters are replaced by 5,000 from
  outside it, the expected size is 5,033 bytes, but a request within the former path has 5,943.
- A budget that can't be met still gives up every listed cookie that saves room, on each response.

**Clients**
- curl 7.88.1 takes only a response's first 50 cookie headers, and Python's client refuses a response
  with over 100 headers. So **a `max_pieces` of 49, or 24 with a former path, can undo a later sign-out
  in that response.**
- curl takes names that differ only in case as one cookie.
- The jar file of curl 7.88.1 (`-b jar -c jar`) keeps only a response's last deletion. So there a moved
  cookie's sign-out doesn't stick, and a split value's old copy partly stays. Its in-memory jar is right.

## What's proved, and what's only tested

The compiler proves that every header fits the size limit, and has the scope that its cookie was declared
with, or is a deletion under its former path. It proves that a change deletes every unneeded piece that
it can know of, that a missing piece is never overlooked, and that contradictory attributes are refused.
It also proves that a value reads back exactly if the browser obeys the headers, and that a budget gives
up only listed cookies, and none needlessly.

Those proofs are about the text of the headers. What a browser does with them is only tested, against a
model of a browser and never a real one. So are the checksum's power to catch a mix of two values, which
names and paths are well-formed, and which cookies a budget chooses. The two lists below have the details.

### What's proved

**Of every call of `headers`** (cookieheaders.stet and proved.stet, in the terms of src/rules.stet):
- No header is longer than the limit, or than 4096 bytes.
- Every header, deletions included, names a changed cookie or one of its pieces, and has the path,
  domain and protections that the cookie was declared with. Only a deletion may have the former path
  instead. A cookie that nobody changed is left alone, and so are its pieces.
- A name gets one header at most under its path, and one under its former path.
- A cookie's last change decides its headers. `:set` writes the value under the declared name, or in
  pieces with their index there, all with the declared lifetime, as far as a Max-Age of 2147483647 goes,
  and within `max_pieces`. `:clear` deletes the declared name, and so does a `:set` whose deadline is in
  this second or an earlier one.
- Under its path, a changed cookie's *known* pieces are deleted, unless the new value needs them. No
  other piece is deleted. A piece is known if it was sent, is within `max_pieces`, or is listed by a
  sent index that isn't ambiguous and lists up to 255.
- If the cookie has a different former path, its name is deleted there, then each piece that's set, in
  rising order, and then just its higher known pieces. That includes all that a clear under that path
  would write. These deletions come together, before or after the cookie's other headers. They have
  the cookie's present domain and protections.
- Conflicting declarations are always refused.
- A refusal names a changed cookie, for one of these causes. For the last two, just where refusal
  begins is only tested.
  - Its declarations conflict.
  - It would expire out of range.
  - It has a `max_pieces`, and a value too large for one header.
  - Its name, domain, protections and path, or former path, leave under 100 bytes of the limit.

**Of every call of `headers_within_budget`** (cookieheaders.stet, in the terms of src/budget_rules.stet):
- The expected size is counted as above, from the text of the request and of the returned headers. It's
  within the budget, or no larger than the request's.
- The headers are those that `headers` writes for the changes and then a clear of each cookie given up,
  and those are all listed. So all that's proved of `headers`, above and below, holds of them too.
- No cookie is given up needlessly: keeping any one of them would put the size over the budget. If
  everything fits, nothing is given up, and the headers are the same as without a budget.
- The changes' refusals come first, and then those of clearing the whole list. The only other is
  `:over_budget`, which names a changed cookie that isn't listed. It never comes if giving up the whole
  list would leave a size within the budget, or no larger than the request's.

**Of reading** (src/request.stet):
- `Incoming.parse` finds every `name=content` pair whose name is text, and nothing else. Only spaces
  and tabs around a name are ignored. A name is ambiguous just when its contents differ, and with
  `:keep_first` it has the first.
- A value is absent just when neither its name nor any piece was sent. It's incomplete if pieces were
  sent without that name, or if an index that isn't ambiguous lists a piece that wasn't sent.
- A complete value is the decoding of all that its name held. If that was an index, it's the decoding
  of all the listed pieces, in order, and those match the index's checksum.

**From one request to the next** (proved.stet):
- A value that's set reads back exactly, if the next Cookie header has its name and each of its pieces
  just once, as they were set, and none of the leftover pieces that were deleted.
- A move doesn't get in the way of that. Each name that's set is deleted under a different former path,
  whatever the request showed. If a client that ignores case and a last slash would take the two paths
  as one, that deletion never comes after the header that sets the name.
- A cookie that's cleared reads as absent, if the next Cookie header has none of the deleted names,
  and no piece beyond the known ones.

**Of declarations, and of the whole package:**
- No `Cookie` has any of the contradictions above, and every well-formed declaration without them is
  accepted.
- No name, path, former path, domain, encoded value, index or piece holds a semicolon, a space or a
  control character. No name holds `=`, or is that of another cookie's piece.
- The package's own code never reads out of bounds, and its arithmetic never overflows. The exception
  is a budget's running totals, which are checked on every call instead.

### What's only tested

- That a browser does with the headers what those proofs suppose, and so ends up with the last value
  of each cookie and nothing else. tests/ plays generated visits, evictions, overlapping responses,
  moves and one name under several paths and hosts through a model of a browser. The model has no
  cross-site requests, and no test uses a real browser. It can confuse paths as curl does, but not lose
  deletions as curl's jar file does.
- Which other paths look alike, such as those that end in several slashes, and that the rest don't.
- That the expected size is exactly that of the next Cookie header, for that model browser when it sends
  all its cookies and holds them under their declared scopes or former paths.
- Which cookies a budget gives up when there's a choice, and their order. Also the exact size in a
  refusal, that there's always a cookie for it to name, and which. These are compared with a slow model.
- That a mix of two values fails the checksum. Two can have the same 64 bits, so it can't be proved.
- Whether an unreadable value is reported as damaged or ambiguous, and which missing piece is named.
- Which names, paths and domains are well-formed, and that a former path is refused just as that path
  would be, with the same reason.
- That a value is split only when it must be, how many pieces it needs, the smallest limit that's
  accepted, the order of deleted known pieces, and that of different cookies' headers.
- That the examples and the server above run as shown. The scripts in test/ build them from this page.
