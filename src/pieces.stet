// How a value is spread over cookies.
//
// The cookie with the declared name is the head. It holds the encoded value if that fits. Otherwise
// it holds an index, and the value is in numbered pieces:
//
//     cart=^2^0123456789abcdef; cart.1=first%20; cart.2=second
//
// Every change rewrites the head, and only the head says what to read. So a piece that's left over
// from a longer value is never taken for part of a shorter one.

import xxh
import ./declaration { spec_is_one_field }
import ./encoding

// The most digits that an Int has.
const max_digits = 19

const checksum_size = 16

// A dot and a number.
pub const max_suffix_size = 1 + max_digits

// The size of the largest index. That's also enough for a suffix and any one encoded character.
pub const min_room = 1 + max_digits + 1 + checksum_size

pub data Layout { head: Text, pieces: List<Text> }

pub data Index { count: Int, checksum: Text } where count >= 1

pub fn piece_name(name: Str, number: Int) -> Text {
  claim result == name + spec_suffix(number)
  claim result.has('=') == name.has('=')
  claim if number >= 0 { spec_suffix(number).size <= max_suffix_size }

  "{name}.{number}"
}

// Returns the piece's number, if `text` is the name of a piece of the cookie `name`.
pub fn piece_number(name: Str, text: Str) -> Int? {
  claim every number: Int {
    (result == number) == (number >= 1 and text == name + spec_suffix(number))
  }

  found = try (try (try text.strip_prefix(name)).strip_prefix(".")).to_int()
  if found >= 1 and piece_name(name, found) == text { found } else { none }
}

pub fn is_piece_name(text: Str) -> Bool {
  claim result == spec_is_piece_name(text)

  piece_number(text.cut_last('.').0, text) is not none
}

// The declared cookie that a name belongs to: "cart" for both "cart" and "cart.1".
pub fn owner(name: Str) -> Str {
  claim every head: Text {
    if not spec_is_piece_name(head) {
      (result == head)
        == (name == head or any number: Int { number >= 1 and name == head + spec_suffix(number) })
    }
  }

  if is_piece_name(name) { name.cut_last('.').0 } else { name }
}

// Tells the pieces of one value from a mix of two, which a browser can hold after two responses
// overlap. It's no defense against forgery.
pub fn checksum(encoded: [u8]) -> Text {
  claim spec_is_one_field(result)

  xxh.xxh64(encoded).hex(checksum_size)
}

fn Index.write(self) -> Text {
  claim result.size <= 1 + max_digits + 1 + @checksum.size
  claim is_index(result) and parse_index(result) == self
  claim if spec_is_one_field(@checksum) { spec_is_one_field(result) }

  proof number_reads_back(@count, 0)
  text = "^{@count}^{@checksum}"
  prove text[1..] == decimal(@count) + "^" + @checksum
  text
}

pub fn is_index(head: [u8]) -> Bool { head.starts_with("^") }

pub fn parse_index(head: [u8]) -> Index? {
  (digits, rest) = (try head.strip_prefix("^")).cut('^')
  count = try digits.parse_digits(10)
  if count == 0 { return none }
  Index { count, checksum: try (try rest).utf8() }
}

// `room` is how many bytes the head may hold. A piece has to fit its name's suffix in that too.
pub fn lay_out(value: Str, room: Int) -> Layout {
  require room >= min_room
  claim result.spec_carries(value)

  // Any encoding would carry the value, and this is the one that's used.
  claim encoding.encode(value)
    == if result.pieces.is_empty() { result.head } else { result.pieces.join("") }

  claim result.pieces.is_empty() == (encoding.spec_encoded_size(value) <= room)
  claim result.head.size <= room and spec_all_fit(result.pieces, room)

  encoded = encoding.encode(value)
  if encoded.size <= room { return Layout { head: encoded, pieces: [] } }
  pieces = split(encoded, room)
  Layout { head: Index { count: pieces.size, checksum: checksum(encoded) }.write(), pieces }
}

fn split(encoded: Str, room: Int) -> List<Text> {
  require room >= min_room
  proved require encoded.bytes.is_ascii()
  claim result.join("") == encoded
  claim spec_all_fit(result, room)
  claim if spec_is_one_field(encoded) {
    every piece in result { spec_is_one_field(piece) }
  }

  var pieces = List<Text>(), rest = encoded
  while not rest.is_empty() {
    invariant pieces.join("") + rest == encoded
    decreases rest.size

    suffix_size = piece_name("", pieces.size + 1).size
    piece = encoding.first_characters(rest, room - suffix_size)
    pieces.push(piece)
    rest = rest[piece.size..]
  }

  pieces
}

pub spec fn spec_suffix(number: Int) -> [u8] { "." + signed_decimal(number) }

// Whether the value is in the head, or else in pieces that the head is the index of. None of them
// can start an attribute or a header.
pub spec fn Layout.spec_carries(self, value: Str) -> Bool {
  if not spec_is_one_field(@head) or any piece in @pieces { not spec_is_one_field(piece) } {
    return false
  }

  if @pieces.is_empty() { return encoding.spec_encodes(@head, value) }

  parse_index(@head) is some(index) and index.count == @pieces.size and any encoded: Text {
    encoded == @pieces.join("")
      and encoding.spec_encodes(encoded, value)
      and index.checksum == checksum(encoded)
  }
}

pub spec fn spec_is_piece_name(text: [u8]) -> Bool {
  any name: Text, number: Int { number >= 1 and text == name + spec_suffix(number) }
}

pub proof fn is_no_piece(text: Text, name: Text, number: Int) {
  require not spec_is_piece_name(text), 1 <= number <= Int.max_value()
  claim text != name + spec_suffix(number)
}

spec fn spec_all_fit(pieces: [Text], room: Int) -> Bool {
  every at, piece in pieces { spec_suffix(at + 1).size + piece.size <= room }
}

pub spec fn spec_all_differ(numbers: [Int]) -> Bool {
  every at in 0..numbers.size {
    every earlier in 0..at { numbers[earlier] != numbers[at] }
  }
}
