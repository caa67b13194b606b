expect piece_number("a.b", "a.b.12") == 12 and is_piece_name("a.b.12")
expect piece_number("a", each("a.b.12", "aa.1", "b.1")) is none
expect not is_piece_name(each("a", "a.", "a.0", "a.01", "a.+1", "a.-1", "a.1x", "1"))
expect not is_piece_name("a.9223372036854775808")

test "a value that just fits stays whole" {
  expect lay_out("x".repeat(40), 40) == Layout { head: "x".repeat(40), pieces: [] }
}

test "one byte more, and it's split" {
  value = "x".repeat(41)
  expect lay_out(value, 40)
    == Layout { head: "^2^{checksum(value)}", pieces: ["x".repeat(38), "xxx"] }
}

// Browsers hold cookies that earlier versions wrote, so this has to stay XXH64.
expect checksum("abc") == "44bc2cf5ad770999"

test "the tenth piece makes way for its longer name" {
  expect lay_out("x".repeat(380), 40).pieces[8..].map(piece => piece.size) == [38, 37, 1]
}

test "a value can't pose as an index" {
  expect lay_out("^2^44bc2cf5ad770999", 40).head == "%5E2%5E44bc2cf5ad770999"
}

test "each piece can be decoded alone" (text: Text, spare: u8) {
  value = "{text}é€😀 ".repeat(20)
  layout = lay_out(value, min_room + Int(spare))
  decoded = layout.pieces.filter_map(piece => piece.percent_decode())
  expect decoded.size == layout.pieces.size and decoded.join("") == value
}

test "a piece ends only where the next character wouldn't fit" (text: Text, spare: u8) {
  room = min_room + Int(spare)
  pieces = lay_out("{text}é€😀 ".repeat(20), room).pieces
  for number in 1..pieces.size {
    next = encoding.decode(pieces[number]) else panic("a piece holds whole characters")
    expect ".{number}{pieces[number - 1]}{encoding.encode(next.first_chars(1))}".size > room
  }
}
