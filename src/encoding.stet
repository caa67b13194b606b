// Percent-encodes values, so that any text can be a cookie's value.

// RFC 6265 allows visible ASCII, apart from " , ; and \. A + is escaped too, since some servers
// read it as a space, and so is ^, which marks the index of a split value.
const unescaped =
  ascii_set_where(c => c is '!'..='~' and c is not '"' | ',' | ';' | '\\' | '%' | '+' | '^')

// Four bytes of UTF-8, all escaped.
const max_character_size = 12

pub fn encode(value: Str) -> Text {
  claim every c in result { 0x20 < c < 0x7f and c is not '"' | ',' | ';' | '\\' | '^' }
  claim result.percent_decoded(false) == some(value.bytes)
  claim result.size == spec_encoded_size(value)

  value.percent_encode(unescaped)
}

// Returns none if an escape is broken, or the value isn't UTF-8.
pub fn decode(encoded: [u8]) -> Text? {
  claim (result is not none) == (encoded.percent_decoded(false) is some(bytes) and is_utf8(bytes))
  claim if result is some(value) { encoded.percent_decoded(false) == some(value.bytes) }

  (try encoded.percent_decode()).into_text()
}

// Returns as many whole characters from the start of an encoded value as fit in `room` bytes. Half
// of one would make `decodeURIComponent` throw, in any script or server that decodes every cookie.
pub fn first_characters(encoded: Str, room: Int) -> Str {
  require room >= max_character_size
  proved require encoded.bytes.is_ascii()
  claim min(1, encoded.size) <= result.size <= min(room, encoded.size)
  claim result == encoded[..result.size]

  if encoded.size <= room { return encoded }
  var size = room
  while size > 1 and not starts_character(encoded, size) { size -= 1 }
  encoded[..size]
}

fn starts_character(encoded: [u8], at: Size) -> Bool {
  is_inside_escape = encoded.get(at - 1) == '%' or encoded.get(at - 2) == '%'
  continues_utf8 = encoded.get(at) == '%' and encoded.get(at + 1) is some('8' | '9' | 'A' | 'B')
  not is_inside_escape and not continues_utf8
}

pub spec fn spec_encodes(encoded: [u8], value: Str) -> Bool {
  not encoded.starts_with("^") and encoded.percent_decoded(false) == some(value.bytes)
}

pub spec fn spec_encoded_size(value: Str) -> Int {
  value.bytes.percent_encoded(unescaped, false).size
}
