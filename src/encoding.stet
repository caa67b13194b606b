// Percent-encodes values, so that any text can be a cookie's value.

// RFC 6265 allows visible ASCII, apart from " , ; and \. A + is escaped too, since some servers
// read it as a space.
const unescaped =
  ascii_set_where(c => c is '!'..='~' and c is not '"' | ',' | ';' | '\\' | '%' | '+')

pub fn encode(value: Str) -> Text { value.percent_encode(unescaped) }
