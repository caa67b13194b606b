// Writes the text of one Set-Cookie header, and reads back what it does.

import time
import ./declaration { Attributes, Lifetime }

// The lifetime attributes that delete a cookie.
const expired = "; Max-Age=0; Expires=Thu, 01 Jan 1970 00:00:00 GMT"

// About 68 years, which is the most that fits in 32 bits. A client whose arithmetic overflows on a
// longer Max-Age loses the cookie at once.
const longest_max_age = 2_147_483_647

// A live cookie's lifetime attributes are longest when its Max-Age has 10 digits.
pub const max_lifetime_size = 59

// What a lifetime comes to at some moment.
pub type Expiry =
  | alive(Text)  // This holds the header's lifetime attributes.
  | passed
  | out_of_range

pub fn expiry(lifetime: Lifetime, now: Moment) -> Expiry {
  claim (result is :passed) == (spec_seconds_left(lifetime, now) is some(left) and left <= 0)
  claim if result is :alive(text) { spec_states_lifetime(text, lifetime, now) }
  claim if result is :alive(text) { text.size <= max_lifetime_size }
  claim if result is :out_of_range { spec_ends_out_of_range(lifetime, now) }

  seconds = match lifetime {
    :session => return :alive("")
    :lasting(duration) => duration.seconds()
    :until(deadline) => deadline.seconds() - now.seconds()
  }

  if seconds <= 0 { return :passed }
  end = now.seconds() + seconds
  if not 0 <= end <= time.max_millis / 1000 { return :out_of_range }

  // Max-Age works even if the browser's clock is wrong, and Expires is for clients that lack it.
  max_age = min(seconds, longest_max_age)
  prove decimal(max_age).size <= 10
  :alive("; Max-Age={max_age}; Expires={time.format_http(Moment.from_seconds(end))}")
}

pub fn setting(name: Str, content: Str, lifetime: Str, attributes: Attributes) -> Text {
  claim result == spec_setting(name, content, lifetime, attributes)
  claim if not name.has('=') { spec_line_name(result) == name }

  "{name}={content}{lifetime}{scope(attributes)}{protections(attributes)}"
}

// A deletion repeats the protections too. Without them, a browser would ignore it for a name with a
// prefix, or look for a partitioned cookie in the wrong jar.
pub fn deletion(name: Str, attributes: Attributes) -> Text {
  claim result == spec_deletion(name, attributes)
  claim if not name.has('=') { spec_line_name(result) == name }

  setting(name, "", expired, attributes)
}

pub fn line_name(line: Str) -> Str { line.cut('=').0 }

// Returns the `name=content` that one of this module's headers sets, or none for a deletion.
pub fn pair_set_by(line: [u8]) -> [u8]? {
  claim (result is none) == spec_is_deletion(line)
  claim if result is some(pair) { pair == spec_line_name(line) + "=" + spec_line_content(line) }

  (name, rest) = line.cut('=')
  (content, attributes) = (rest else panic("every header has a =")).cut(';')
  if attributes is some(text) and text.starts_with(" Max-Age=0") { return none }
  line[..name.size + 1 + content.size]
}

fn scope(attributes: Attributes) -> Text {
  var text = "; Path={attributes.path}"
  if attributes.domain is some(domain) { text += "; Domain={domain}" }
  text
}

fn protections(attributes: Attributes) -> Text {
  var text: Text = match attributes.same_site {
    :strict => "; SameSite=Strict"
    :lax => "; SameSite=Lax"
    :cross_site => "; SameSite=None"
  }

  if attributes.secure { text += "; Secure" }
  if attributes.http_only { text += "; HttpOnly" }
  if attributes.partitioned { text += "; Partitioned" }
  text
}

// This is none for a session cookie.
pub spec fn spec_seconds_left(lifetime: Lifetime, now: Moment) -> Int? {
  match lifetime {
    :session => none
    :lasting(duration) => duration.seconds()
    :until(deadline) => deadline.seconds() - now.seconds()
  }
}

// Whether the cookie would expire outside the years 1970 to 9999.
pub spec fn spec_ends_out_of_range(lifetime: Lifetime, now: Moment) -> Bool {
  spec_seconds_left(lifetime, now) is some(left)
    and not 0 <= now.seconds() + left <= 253_402_300_799
}

// Whether these are the attributes that keep a cookie for its lifetime.
pub spec fn spec_states_lifetime(text: [u8], lifetime: Lifetime, now: Moment) -> Bool {
  left = spec_seconds_left(lifetime, now) else return text.is_empty()
  if left <= 0 or spec_ends_out_of_range(lifetime, now) { return false }

  date = time.format_http(Moment.from_seconds(now.seconds() + left))
  text == "; Max-Age=" + decimal(min(left, 2_147_483_647)) + "; Expires=" + date
}

// The cookie that a browser takes a header to be for.
pub spec fn spec_line_name(line: [u8]) -> [u8] { line.cut('=').0 }

// How a browser reads the rest of it.
pub spec fn spec_line_content(line: [u8]) -> [u8] { (line.cut('=').1 else []).cut(';').0 }
spec fn spec_line_attributes(line: [u8]) -> [u8] { (line.cut('=').1 else []).cut(';').1 else [] }

pub spec fn spec_is_deletion(line: [u8]) -> Bool {
  spec_line_attributes(line).starts_with(" Max-Age=0")
}

// How every header of a cookie ends.
pub spec fn spec_declared(attributes: Attributes) -> [u8] {
  "; Path="
    + attributes.path
    + (if attributes.domain is some(domain) { "; Domain=" + domain } else { "" })
    + (match attributes.same_site {
      :strict => "; SameSite=Strict"
      :lax => "; SameSite=Lax"
      :cross_site => "; SameSite=None"
    })
    + (if attributes.secure { "; Secure" } else { "" })
    + (if attributes.http_only { "; HttpOnly" } else { "" })
    + (if attributes.partitioned { "; Partitioned" } else { "" })
}

pub spec fn spec_setting(
  name: [u8],
  content: [u8],
  lifetime: [u8],
  attributes: Attributes,
) -> [u8] {
  name + "=" + content + lifetime + spec_declared(attributes)
}

pub spec fn spec_deletion(name: [u8], attributes: Attributes) -> [u8] {
  name + "=; Max-Age=0; Expires=Thu, 01 Jan 1970 00:00:00 GMT" + spec_declared(attributes)
}

pub proof fn deletion_is_read(name: [u8], attributes: Attributes) {
  require not name.has('=')
  claim spec_line_name(spec_deletion(name, attributes)) == name
  claim spec_is_deletion(spec_deletion(name, attributes))
}
