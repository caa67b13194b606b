// Declares cookies. A browser says nothing when it drops a cookie or ignores an attribute, so
// malformed and contradictory attributes are refused here. Whether a scope suits the site isn't
// known.

import ./pieces

// Browsers ignore an attribute with a longer value.
const max_path_size = 1024

// These two come from DNS.
const max_domain_size = 253
const max_label_size = 63

const name_punctuation = ascii_set("!#$%&'*+-.^_`|~")

pub type Lifetime =
  | session            // Until the browser closes.
  | lasting(Duration)  // From each time that it's set.
  | until(Moment)

// Which requests from other sites carry the cookie. `cross_site` is written as SameSite=None.
pub type SameSite = strict | lax | cross_site

pub data Attributes {
  path: Text = "/",
  // The path that the cookie had before it moved. Each change deletes the copy that's left there.
  former_path: Text? = none,
  // With none, only the host that set the cookie gets it, and not its subdomains.
  domain: Text? = none,
  lifetime: Lifetime = :session,
  secure: Bool = true,
  http_only: Bool = true,
  same_site: SameSite = :lax,
  partitioned: Bool = false,
  // A value that needs more pieces is refused, and each change deletes every unused piece up to
  // this number. Declare it if the cookie may be changed by a request that doesn't carry it.
  max_pieces: u8? = none,
}

pub table DeclarationError | message: Str {
  invalid_name             | "a cookie's name must be an HTTP token"
  reserved_name            | "a name that ends in a dot and a number is kept for pieces"
  invalid_path             | "a path must be up to 1024 visible ASCII characters, begin with / and have no ;"
  invalid_domain           | "a domain must be an ASCII host name, with no port"
  lifetime_too_short       | "a cookie must last for at least a second"
  cross_site_needs_secure  | "a cross-site cookie must be secure"
  partitioned_needs_secure | "a partitioned cookie must be secure"
  prefix_needs_secure      | "a __Secure-, __Host- or __Http- cookie must be secure"
  prefix_needs_http_only   | "a __Http- or __Host-Http- cookie must be HTTP-only"
  prefix_needs_host_scope  | "a __Host- cookie must have the path / and no domain"
}

pub DeclarationError is Shown {
  fn text(self) -> Text { @message }
}

pub type Cookie { pub readonly name: Text, pub readonly attributes: Attributes }
  claim spec_is_consistent(@name, @attributes)
  claim not @name.has('=') and not pieces.spec_is_piece_name(@name)
  claim spec_is_one_field(@name) and spec_is_one_field(@attributes.path)
  claim if @attributes.former_path is some(path) { spec_is_one_field(path) }
  claim if @attributes.domain is some(domain) { spec_is_one_field(domain) }
  claim if @attributes.lifetime is :lasting(duration) { duration >= 1s }

// Checks a cookie's name and attributes. By default it's a session cookie for the whole of one
// host, which is Secure, HttpOnly and SameSite=Lax.
pub fn Cookie.declare(name: Str, attributes: Attributes = Attributes {}) -> Cookie
    fails DeclarationError {
  claim succeeds
    == (malformation(name, attributes) is none and spec_is_consistent(name, attributes))
  claim if succeeds { result.name == name and result.attributes == attributes }

  if malformation(name, attributes) is some(error) { fail error }
  if contradiction(name, attributes) is some(error) { fail error }
  Cookie { name, attributes }
}

// The host that the domain names. Browsers ignore its case and a leading dot.
internal fn Cookie.host(self) -> Text? { @attributes.domain?.trim_prefix(".").lower_ascii() }

// The cookie as it was declared before it moved. A former path that's the same as the path is no
// move, and deleting the cookie there would lose the value that was just set.
internal fn Cookie.former(self) -> Cookie? {
  claim (result is not none) == (@attributes.former_path is some(path) and path != @attributes.path)
  claim if result is some(former) and @attributes.former_path is some(path) {
    former.name == @name
      and former.attributes == Attributes { ..@attributes, path, former_path: none }
  }

  path = try @attributes.former_path
  if path == @attributes.path { return none }
  Cookie { name: @name, attributes: Attributes { ..@attributes, path, former_path: none } }
}

// Whether two paths differ only in letter case or in slashes at the end, if at all.
pub fn look_alike(a: Str, b: Str) -> Bool {
  a.lower_ascii().trim_end_chars("/") == b.lower_ascii().trim_end_chars("/")
}

// Finds a part of a declaration that's wrong by itself.
fn malformation(name: Str, attributes: Attributes) -> DeclarationError? {
  if not is_token(name) { return :invalid_name }
  if pieces.is_piece_name(name) { return :reserved_name }
  if not is_path(attributes.path) { return :invalid_path }
  if attributes.former_path is some(path) and not is_path(path) { return :invalid_path }
  if attributes.domain is some(domain) and not is_domain(domain) { return :invalid_domain }
  if attributes.lifetime is :lasting(duration) and duration < 1s { return :lifetime_too_short }
  none
}

fn is_token(name: Str) -> Bool {
  name.size > 0 and name.bytes.all(c => c.is_letter() or c.is_digit() or name_punctuation.has(c))
}

// A URL's path is percent-encoded, so one with any other character would match no request.
fn is_path(path: Str) -> Bool {
  path.starts_with("/")
    and path.size <= max_path_size
    and path.bytes.all(c => c is '!'..='~' and c != ';')
}

// Browsers ignore a leading dot.
fn is_domain(domain: Str) -> Bool {
  host = domain.trim_prefix(".")
  domain.bytes.all(c => c.is_letter() or c.is_digit() or c is '-' | '_' | '.')
    and host.size <= max_domain_size
    and host.split('.').all(label => 1 <= label.size <= max_label_size)
}

// Finds two parts of a declaration that can't go together.
fn contradiction(name: Str, attributes: Attributes) -> DeclarationError? {
  lower_name = name.lower_ascii()
  is_host = lower_name.starts_with("__host-")
  is_http = lower_name.starts_with("__http-") or lower_name.starts_with("__host-http-")

  if not attributes.secure {
    if attributes.same_site is :cross_site { return :cross_site_needs_secure }
    if attributes.partitioned { return :partitioned_needs_secure }
    if is_host or is_http or lower_name.starts_with("__secure-") { return :prefix_needs_secure }
  }

  if is_http and not attributes.http_only { return :prefix_needs_http_only }
  if is_host and not is_for_one_whole_host(attributes) { return :prefix_needs_host_scope }
  none
}

fn is_for_one_whole_host(attributes: Attributes) -> Bool {
  attributes.domain is none and attributes.path == "/" and (attributes.former_path else "/") == "/"
}

// What browsers ask of a cookie's attributes before they store it.
spec fn spec_is_consistent(name: Str, attributes: Attributes) -> Bool {
  Attributes { path, former_path, domain, secure, http_only, same_site, partitioned, .. } =
    attributes
  lower_name = name.lower_ascii()

  (if same_site is :cross_site or partitioned { secure })
    and (if lower_name.starts_with("__secure-") { secure })
    and (if lower_name.starts_with("__host-") { secure and path == "/" and domain is none })
    and (if lower_name.starts_with("__host-") and former_path is some(former) { former == "/" })
    and (if lower_name.starts_with("__http-") { secure and http_only })
    and (if lower_name.starts_with("__host-http-") { secure and http_only })
}

// Whether the text can go in a header without starting another attribute or another header.
pub spec fn spec_is_one_field(text: [u8]) -> Bool {
  every c in text { 0x20 < c < 0x7f and c != ';' }
}
