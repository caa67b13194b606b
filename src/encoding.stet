// Percent-encodes values, so that any text can be a cookie's value.

// RFC 6265 allows visible ASCII, apart from " , ; and \. A + is escaped too, since some servers
// read it as a space.
const unescaped =
  ascii_set_where(c => c is '!'..='~' and c is not '"' | ',' | ';' | '\\' | '%' | '+')

pub fn encode(value: Str) -> Text {
  claim result.percent_decoded(false) == some(value.bytes)

  value.percent_encode(unescaped)
}

// Returns none if an escape is broken, or the value isn't UTF-8.
pub fn decode(encoded: [u8]) -> Text? {
  claim (result is not none) == (encoded.percent_decoded(false) is some(bytes) and is_utf8(bytes))
  claim if result is some(value) { encoded.percent_decoded(false) == some(value.bytes) }

  (try encoded.percent_decode()).into_text()
}

pub proof fn decode_undoes_encode(value: Str) {
  claim decode(encode(value)) is some(decoded) and decoded == value

  prove is_utf8(value.bytes)
}
