# cookieheaders

A Stet package that writes the `Set-Cookie` headers that bring a browser's cookies to a desired state.
It combines the changes that an application's parts ask for, splits large values into numbered pieces,
deletes pieces that are no longer needed, and reassembles values from a later request. It does no
input or output, so it suits any server.

Add it with `stet add PATH-TO-THIS-FOLDER local/cookieheaders`.

```stet
import local/cookieheaders { Attributes, Change, Cookie, Incoming }

fn main() {
  cart = Cookie.declare("cart", Attributes { path: "/shop", lifetime: :lasting(24h) })
  notice = Cookie.declare("notice")

  // Pass the request's Cookie header. This one has lost cart.2.
  incoming = Incoming.parse("notice=saved; cart=^2^b879e83a5038a569; cart.1=tea%2C%20")
  match incoming.read(cart) {
    :complete(value) => Console.print("the cart holds {value}")
    :absent => Console.print("there's no cart")
    :incomplete(number) => Console.print("piece {number} is missing")
    :damaged | :ambiguous => Console.print("the cart can't be read")
  }

  // Each part of the application adds its changes. The last one to each cookie wins.
  var changes = List<Change>()
  changes.push(:set(cart, "green tea"))
  changes.push(:clear(notice))

  // This sets cart, and deletes cart.1 and notice.
  for header in cookieheaders.headers(changes, incoming, Clock.now()) {
    Console.print("Set-Cookie: {header}")
  }
}
```

Call `headers` once for each response. demo/main.stet is another program to start from.

## Declaring a cookie

| Attribute | Default | Otherwise |
|-|-|-|
| `path` | `"/"` | |
| `domain` | none, for this host alone | A host name, which includes its subdomains |
| `lifetime` | `:session` | `:lasting(duration)` or `:until(moment)` |
| `secure`, `http_only` | true | |
| `same_site` | `:lax` | `:strict`, or `:cross_site` for SameSite=None |
| `partitioned` | false | |
| `max_pieces` | none | 0 to 255. See below |

`Cookie.declare` fails with a `DeclarationError` for a malformed name, path or domain, a lifetime under
a second, or a name like a piece's, such as `cart.1`. It also refuses these contradictions:
- Not secure, but cross-site, partitioned, or named `__Secure-…`, `__Host-…` or `__Http-…`.
- Named `__Host-…`, with a domain or a path other than `/`.
- Named `__Http-…` or `__Host-Http-…`, but not HTTP-only.

## Writing headers

`headers(changes, incoming, now, size_limit = 4096)` returns the headers' values. The limit counts the
name, value and attributes, but not `Set-Cookie: `. It fails with a `ChangeError`, which has the
cookie's `name` and a `reason`:

| Reason | When |
|-|-|
| `:conflicting_declarations` | Two changes to one name differ in an attribute other than the lifetime |
| `:limit_too_small(needed)` | The limit leaves no room to split this cookie or delete its pieces |
| `:too_many_pieces(needed)` | The value needs more than `max_pieces` |
| `:expiry_out_of_range` | The cookie would expire outside the years 1970 to 9999 |

## Large values

Values are percent-encoded. One that doesn't fit goes in `cart.1`, `cart.2` and so on, and `cart` holds
an index: the number of pieces and a checksum. The checksum makes a mix of two values read as
`:damaged`. It's no signature, so sign or encrypt whatever a visitor mustn't forge.

Declare `max_pieces` for a cookie that can grow large, if either of these applies:
- **It may be changed by a request that doesn't carry it,** such as one outside its path or from another
  site. Ordinarily only the pieces in `incoming` are deleted. Others are never read as part of a later
  value, but they stay in the browser. With `max_pieces`, each change deletes every unused piece up to
  that number, sent or not.
- **Visitors control its size.** Many servers refuse a Cookie header of over 8 KB, about two full pieces.

## What's proved

- No header is longer than the limit, or than 4096 bytes.
- Every header, deletions included, names a changed cookie or one of its pieces, and has the path,
  domain and protections that the cookie was declared with.
- A response rewrites or deletes every piece of a changed cookie that was sent or is within
  `max_pieces`. The headers for one change delete all of those that the new value doesn't need, and
  none that it does.
- A value is reported as incomplete if its index lists a piece that wasn't sent, or if pieces were sent
  with no cookie of the declared name.
- Any value that's encoded and split reads back exactly, if its cookies come back unchanged. Carrying
  them through the text of Set-Cookie and Cookie headers is only tested.
- No `Cookie` has any of the contradictions above, and every well-formed declaration without them is
  accepted. No name, path, domain or encoded value holds a semicolon, a space or a control character.
- No index or sum in the package's own code can go out of range.

## What's only tested

- Parsing the Cookie header, which decides what counts as sent above, and noticing damaged or ambiguous
  values.
- Which names, paths and domains are well-formed, the `Max-Age` and `Expires` of a live cookie, and when
  `headers` refuses.
- That the browser ends up with the last value of each cookie and nothing else. tests/ plays generated
  visits, evictions and overlapping responses through a model of a browser.
