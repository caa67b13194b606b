test "a cookie is protected unless it says otherwise" {
  attributes = Cookie.declare("id").attributes
  expect attributes.secure and attributes.http_only and attributes.same_site == :lax
  expect attributes.path == "/" and attributes.domain is none
}

test "a name is a token" {
  _ = Cookie.declare(each("a", "connect.sid", "_ga-1", "!#$%&'*+-.^_`|~"))
  expect Cookie.declare(each("", "a b", "a=b", "a;b", "a\r\nb", "é", "a,b")) fails :invalid_name
}

test "a cookie can't have the name of another's piece" {
  expect Cookie.declare(each("a.1", "a.b.20")) fails :reserved_name
  _ = Cookie.declare(each("a1", "a.v1", "a.0", "a.1.b"))
}

test "a path is absolute, and can't hold another attribute" {
  _ = Cookie.declare("a", Attributes { path: each("/", "/a%20b/", "/".repeat(1024)) })

  path: Text = each("", "shop", "/;Domain=evil.example", "/a\n", "/a b", "/é", "/".repeat(1025))
  expect Cookie.declare("a", Attributes { path }) fails :invalid_path
}

test "a domain is a host name" {
  domain: Text = each("shop.example", ".Shop.Example", "a".repeat(63), "a.".repeat(126) + "a")
  _ = Cookie.declare("a", Attributes { domain })
}

test "anything else is refused as a domain" {
  domain: Text = each(
    "",
    ".",
    "..a",
    "a..b",
    "a.",
    "a:80",
    "a;Secure",
    "*.a",
    "é.example",
    "a".repeat(64),
    "a.".repeat(126) + "aa",
  )
  expect Cookie.declare("a", Attributes { domain }) fails :invalid_domain
}

test "a lifetime is at least a second" {
  _ = Cookie.declare("a", Attributes { lifetime: :lasting(1s) })

  lifetime = Lifetime.lasting(each(999ms, 0s, -1h))
  expect Cookie.declare("a", Attributes { lifetime }) fails :lifetime_too_short
}

test "some attributes and prefixes need Secure" {
  insecure = Attributes { secure: false }
  _ = Cookie.declare(each("a", "__Secure", "_Host-a"), insecure)

  expect Cookie.declare("a", Attributes {
    ..insecure,
    same_site: :cross_site,
  }) fails :cross_site_needs_secure

  expect Cookie.declare("a", Attributes {
    ..insecure,
    partitioned: true,
  }) fails :partitioned_needs_secure

  name = each("__Secure-a", "__sEcUrE-a", "__Host-a", "__Http-a", "__Host-Http-a")
  expect Cookie.declare(name, insecure) fails :prefix_needs_secure
  _ = Cookie.declare(name, Attributes { same_site: :cross_site, partitioned: true })
}

test "a __Host- cookie is for the whole of one host" {
  attributes = each(Attributes { path: "/shop" }, Attributes { domain: "shop.example" })
  expect Cookie.declare(each("__Host-a", "__HOST-a"), attributes) fails :prefix_needs_host_scope
}

test "a __Http- cookie is hidden from scripts" {
  expect Cookie.declare(each("__Http-a", "__Host-Http-a"), Attributes {
    http_only: false,
  }) fails :prefix_needs_http_only
}

fn is_accepted(name: Str, attributes: Attributes = Attributes {}) -> Bool {
  _ = Cookie.declare(name, attributes) catch _ { return false }
  true
}

test "each character is allowed only where browsers take it" {
  for code in 0..256 {
    byte = u8(code)
    text = "a{Char(byte)}b"
    is_visible = 0x21 <= code <= 0x7e

    expect is_accepted(text) == (is_visible and not `"(),/:;<=>?@[\]{}`.bytes.has(byte))
    expect is_accepted("a", Attributes { path: "/{text}" }) == (is_visible and byte != ';')
    expect is_accepted("a", Attributes { domain: text })
      == (byte is 'a'..='z' | 'A'..='Z' | '0'..='9' | '-' | '_' | '.')
  }
}

fn refusal(name: Str, attributes: Attributes) -> DeclarationError? {
  _ = Cookie.declare(name, attributes) catch error { return error }
  none
}

expect Cookie.declare("sid").attributes.former_path is none
expect Cookie.declare("sid", Attributes { former_path: "shop" }) fails :invalid_path
expect refusal("__Host-sid", Attributes { former_path: "/shop" }) == :prefix_needs_host_scope

test "a former path is refused just as that path would be, even among other mistakes" {
  name = each("sid", "__Host-sid", "__HOST-Http-sid", "__Secure-sid", "sid.1", "")
  others = each(
    Attributes {},
    Attributes { secure: false },
    Attributes { http_only: false },
    Attributes { domain: "a:80" },
    Attributes { lifetime: :lasting(0s) },
  )

  paths: List<Text> = ["/", "/shop", "", "shop", "/;a", "/\n", "/".repeat(1024), "/".repeat(1025)]
  for path in paths {
    expect refusal(name, Attributes { ..others, former_path: path })
      == refusal(name, Attributes { ..others, path })
  }
}
