// A model of a browser's cookie store, from RFC 6265 and its revision. It uses nothing of the
// package.

// A header replaces a stored cookie only if all of these match.
pub data Identity { name: Text, domain: Text?, path: Text?, is_partitioned: Bool }
pub data Stored { value: Text, expires: Moment? }

pub data Browser {
  now: Moment = Moment.from_seconds(1_800_000_000),
  jar: Map<Identity, Stored> = Map(),
}

pub fn Browser.receive(edit self, header: Str) {
  fields = header.split(';').list()
  (name, value) = fields[0].cut('=')

  var attributes = Map<Text, Text>()
  for field in fields[1..] {
    (key, setting) = field.trim().cut('=')
    attributes[key.lower_ascii()] = setting else ""
  }

  if header.size > 4096 or not is_acceptable(name, attributes) { return }
  identity = Identity {
    name,
    domain: attributes.get("domain"),
    path: attributes.get("path"),
    is_partitioned: attributes.has("partitioned"),
  }

  expires = attributes.get("max-age")?.to_int().map(seconds => @now + 1s * seconds)
  @jar[identity] = Stored { value: value else panic("a header has no ="), expires }
  @wait(0s)
}

fn is_acceptable(name: Str, attributes: Map<Text, Text>) -> Bool {
  is_secure = attributes.has("secure")
  if name.starts_with("__Host-") {
    return is_secure and attributes.get("path") == "/" and not attributes.has("domain")
  }

  is_secure or not (attributes.get("samesite") == "None" or attributes.has("partitioned"))
}

pub fn Browser.wait(edit self, duration: Duration) {
  now = @now + duration
  @now = now
  @jar.retain((_, stored) => not (stored.expires is some(end) and end <= now))
}

// The Cookie header of a request that's within every cookie's scope.
pub fn Browser.cookie_header(self) -> Text {
  @jar.map((identity, stored) => "{identity.name}={stored.value}").join("; ")
}
