// A model of a browser's cookie store, from RFC 6265 and its revision. It uses nothing of the
// package.

// A header replaces a stored cookie only if all of these match.
pub data Identity { name: Text, scope: Scope, is_partitioned: Bool }
pub data Scope { domain: Text, is_host_only: Bool, path: Text }
pub data Stored { value: Text, expires: Moment? }

pub data Browser {
  now: Moment = Moment.from_seconds(1_800_000_000),
  // Where its requests go, and its responses come from.
  host: Text = "shop.example",
  path: Text = "/shop/cart",
  jar: Map<Identity, Stored> = Map(),
  // Whether it ignores a path's case and last slash, as curl does when it replaces a cookie.
  confuses_paths: Bool = false,
}

pub fn Browser.receive(edit self, header: Str) {
  fields = header.split(';').list()
  (name, value) = fields[0].cut('=')

  var attributes = Map<Text, Text>()
  for field in fields[1..] {
    (key, setting) = field.trim().cut('=')
    attributes[key.lower_ascii()] = setting else ""
  }

  if header.size > 4096 or not is_acceptable(name, attributes) { return }
  scope = @scope_of(attributes)
  if not scope.has_host(@host) { return }

  identity = Identity { name, scope, is_partitioned: attributes.has("partitioned") }

  // Clients have only so many bits for a Max-Age. This one takes any that overflows 32 as expired.
  max_age = attributes.get("max-age")?.to_int().map(seconds => i32.of(seconds) else 0)
  expires = max_age.map(seconds => @now + 1s * Int(seconds))
  @jar[identity] = Stored { value: value else panic("a header has no ="), expires }
  @wait(0s)
}

// What a header leaves out comes from the page that sent it.
fn Browser.scope_of(self, attributes: Map<Text, Text>) -> Scope {
  folder = @path.cut_last('/').0
  Scope {
    domain: (attributes.get("domain") else @host).trim_prefix(".").lower_ascii(),
    is_host_only: not attributes.has("domain"),
    path: @as_seen(attributes.get("path") else if folder.is_empty() { "/" } else { folder }),
  }
}

fn Browser.as_seen(self, path: Str) -> Text {
  if @confuses_paths { path.lower_ascii().trim_suffix("/") } else { path }
}

fn Scope.has_host(self, host: Str) -> Bool {
  host == @domain or (not @is_host_only and host.ends_with(".{@domain}"))
}

fn Scope.has_path(self, path: Str) -> Bool {
  path == @path or path.starts_with("{@path.trim_suffix("/")}/")
}

fn is_acceptable(name: Str, attributes: Map<Text, Text>) -> Bool {
  is_secure = attributes.has("secure")
  if name.starts_with("__Host-") {
    return is_secure and attributes.get("path") == "/" and not attributes.has("domain")
  }

  is_secure or not (attributes.get("samesite") == "None" or attributes.has("partitioned"))
}

pub fn Browser.wait(edit self, duration: Duration) {
  now = @now + duration
  @now = now
  @jar.retain((_, stored) => not (stored.expires is some(end) and end <= now))
}

// The cookies whose scope has the current page: longer paths first, and then older cookies.
pub fn Browser.cookie_header(self) -> Text {
  @jar.entry_list()
    .filter(entry => entry.key.scope.has_host(@host) and entry.key.scope.has_path(@as_seen(@path)))
    .sorted_by(entry => -entry.key.scope.path.size)
    .map(entry => "{entry.key.name}={entry.value.value}")
    .join("; ")
}

test "the model sends a cookie only within its scope" {
  var browser = Browser {}
  browser.receive("a=host; Path=/")
  browser.receive("a=domain; Path=/; Domain=.Shop.Example")
  browser.receive("a=folder")
  browser.receive("a=foreign; Path=/; Domain=workshop.example")

  expect browser.cookie_header() == "a=folder; a=host; a=domain"
  expect Browser { ..browser, path: "/shopping" }.cookie_header() == "a=host; a=domain"
  expect Browser { ..browser, host: "eu.shop.example" }.cookie_header() == "a=domain"
  expect Browser { ..browser, host: "workshop.example" }.cookie_header() == ""
}
