// Reads values from the cookies that a browser sent.

part request_measuring

import ./declaration { Cookie }
import ./encoding
import ./pieces { Index, Layout }

// All that a browser ignores around a name. With other whitespace there it's another name, which
// lacks any prefix that the browser guards.
const blanks = ascii_set(" \t")

// What to do about a name that's sent twice with different contents. That happens when another path
// or a sibling subdomain has set it too, and the request doesn't say which one is whose.
pub type Repeats =
  | report      // Read it as `:ambiguous`.
  | keep_first  // Browsers send the one with the longest path first.

pub type Reading =
  | complete(Text)
  | absent
  | incomplete(Int)  // This holds the number of the first missing piece, or 0 if it's the index.
  | damaged          // It can't be decoded, or its pieces don't belong together.
  | ambiguous        // It was sent twice, with different contents.

// The footprint is that of all the header's parts, even those that aren't in `sent`.
pub type Incoming { sent: Map<Text, Sent>, internal readonly footprint: Size }

// What came under one name, in one pair or several.
data Sent { held: Held, shortest: Shortest }

type Held = content(List<u8>) | ambiguous

// Parses the value of a Cookie header. Pass "" if there's none, and join several with "; ". It
// never fails, since a cookie that someone else wrote badly mustn't hide the others.
pub fn Incoming.parse(header: [u8], repeats: Repeats = :report) -> Incoming {
  // No cookie is overlooked, and none is made up.
  claim result.spec_finds(header.parts(';'), repeats)

  // Every part is measured, whatever it holds.
  claim result.spec_measures(header.parts(';'))

  var incoming = Incoming { sent: Map(), footprint: 0 }
  spec var done = List<List<u8>>()
  for part in header.split(';') {
    invariant done + _rest.remaining() == header.parts(';')
    invariant incoming.spec_finds(done, repeats), incoming.spec_measures(done)

    spec done = done + [part]
    footprint = part_footprint(part.trim())
    incoming.footprint += footprint

    // A cookie with no name, or one that isn't text, can't be one that was declared.
    (before, after) = part.cut('=')
    untrimmed = after else continue
    name = before.trim_chars(blanks).utf8() else continue

    held = Held.content(untrimmed.trim())
    if edit incoming.sent.get(name) is some(earlier) {
      if repeats is :report and earlier.held != held { earlier.held = :ambiguous }
      proof adding_keeps_shortest(
        earlier.shortest,
        spec_footprints(done[..done.size - 1], name),
        footprint,
      )
      earlier.shortest = earlier.shortest.including(footprint)
    } else {
      incoming.sent[name] = Sent { held, shortest: Shortest { first: footprint } }
    }
  }

  incoming
}

// Returns a cookie's value, or the reason why there's none.
pub fn Incoming.read(self, cookie: Cookie) -> Reading {
  // A missing piece or index is never overlooked.
  claim (result is :absent)
    == (not @spec_has(cookie.name)
      and every number: Int { not @spec_has_piece(cookie.name, number) })

  claim if not @spec_has(cookie.name) { result is :absent | :incomplete(0) }
  claim if @sent.get(cookie.name)?.held is some(:content(head))
      and pieces.parse_index(head) is some(index) {
    if not @spec_has_pieces(cookie.name, index.count) { result is :incomplete(_) }
  }

  // A value is the whole of its head, or else the whole of the pieces that match its index.
  claim if result is :complete(value) {
    @sent.get(cookie.name)?.held is some(:content(head))
      and if head.starts_with("^") {
        pieces.parse_index(head) is some(index) and any encoded: List<u8> {
          @spec_joined(cookie.name, index.count) == some(encoded)
            and pieces.checksum(encoded) == index.checksum
            and encoded.percent_decoded(false) == some(value.bytes)
        }
      } else {
        head.percent_decoded(false) == some(value.bytes)
      }
  }

  sent = @sent.get(cookie.name) else {
    return if @piece_numbers(cookie.name).is_empty() { :absent } else { :incomplete(0) }
  }

  :content(head) = sent.held else return :ambiguous
  if not pieces.is_index(head) { return decoded(head) }
  index = pieces.parse_index(head) else return :damaged
  @reassemble(cookie.name, index)
}

// The count comes from the client, and may be huge. This stops at the first piece that wasn't sent.
fn Incoming.reassemble(self, name: Str, index: Index) -> Reading {
  claim every parts: List<Text> {
    if parts.size == index.count and @spec_holds_pieces(name, parts) {
      every value: Text, whole: Text {
        if parts.join("") == whole
            and encoding.spec_encodes(whole, value)
            and index.checksum == pieces.checksum(whole) {
          result == :complete(value)
        }
      }
    }
  }

  claim result is not :absent
  claim if not @spec_has_pieces(name, index.count) { result is :incomplete(_) }

  claim if result is :incomplete(number) {
    1 <= number <= index.count and not @spec_has_piece(name, number)
  }

  claim if result is :complete(value) {
    any joined: List<u8> {
      @spec_joined(name, index.count) == some(joined)
        and pieces.checksum(joined) == index.checksum
        and joined.percent_decoded(false) == some(value.bytes)
    }
  }

  var encoded = List<u8>(), is_ambiguous = false
  for at in 0..index.count {
    invariant is_ambiguous or @spec_joined(name, at) == some(encoded)
    invariant every parts: List<Text> {
      if parts.size == index.count and @spec_holds_pieces(name, parts) {
        encoded == parts[..at].join("") and not is_ambiguous
      }
    }

    number = at + 1
    sent = @sent.get(pieces.piece_name(name, number)) else return :incomplete(number)
    match sent.held {
      :content(piece) => encoded.extend(piece)
      :ambiguous => is_ambiguous = true
    }
  }

  if is_ambiguous { return :ambiguous }
  if pieces.checksum(encoded) == index.checksum { decoded(encoded) } else { :damaged }
}

// Returns the numbers of the pieces that were sent for this name, in the order that they came.
internal fn Incoming.piece_numbers(self, name: Str) -> List<Int> {
  claim every number: Int { result.has(number) == @spec_has_piece(name, number) }
  claim pieces.spec_all_differ(result)

  var numbers = List<Int>()
  for sent_name, _ in @sent {
    invariant every number in numbers { not _rest.has(name + pieces.spec_suffix(number)) }

    if pieces.piece_number(name, sent_name) is some(number) { numbers.push(number) }
  }

  numbers
}

// Returns how many pieces the index that was sent for this name lists. A client can forge any
// count, so one over 255, which is more cookies than browsers keep for a site, counts as no index.
internal fn Incoming.listed_count(self, name: Str) -> u8? {
  claim every number: Int {
    @spec_lists_piece(name, number) == (result is some(count) and 1 <= number <= count)
  }

  some(:content(head)) = @sent.get(name)?.held else return none
  u8.of((try pieces.parse_index(head)).count)
}

fn decoded(encoded: [u8]) -> Reading {
  if encoding.decode(encoded) is some(value) { :complete(value) } else { :damaged }
}

// If a value's head and pieces come back, so does the value, whatever else was sent.
pub proof fn read_undoes_lay_out(incoming: Incoming, cookie: Cookie, value: Text, layout: Layout) {
  require layout.spec_carries(value)
  require incoming.spec_holds(cookie.name, layout.head)
  require incoming.spec_holds_pieces(cookie.name, layout.pieces)
  claim incoming.read(cookie) == :complete(value)
}

// Whether each name holds what these parts sent under it.
spec fn Incoming.spec_finds(self, parts: [[u8]], repeats: Repeats) -> Bool {
  every name: Text {
    spec_sums_up(@sent.get(name)?.held, spec_contents(parts, name), repeats)
  }
}

// The contents of the `name=content` pairs that have this name, in order.
pub spec fn spec_contents(pairs: [[u8]], name: [u8]) -> [[u8]] {
  last = pairs.last() else return []
  (before, after) = last.cut('=')
  earlier = spec_contents(pairs[..pairs.size - 1], name)
  if spec_spells(before, name) and after is some(content) {
    earlier + [content.trim()]
  } else {
    earlier
  }
}

// The claims don't share the code's set, so that a slip in one shows.
const space_and_tab = ascii_set(" \t")

// Whether the text is exactly this name, apart from spaces and tabs around it.
spec fn spec_spells(text: [u8], name: [u8]) -> Bool { text.trim_chars(space_and_tab) == name }

spec fn spec_sums_up(sent: Held?, contents: [[u8]], repeats: Repeats) -> Bool {
  first = contents.first() else return sent is none
  if repeats is :report and any other in contents { other != first } {
    sent is some(:ambiguous)
  } else {
    sent is some(:content(content)) and content == first
  }
}

pub spec fn Incoming.spec_holds(self, name: [u8], expected: Str) -> Bool {
  any sent_name, sent in @sent {
    sent_name == name and sent.held is :content(content) and content == expected
  }
}

// What was sent under this name. It's none if nothing was, or if that's ambiguous.
spec fn Incoming.spec_content(self, name: [u8]) -> [u8]? {
  if @sent.get(name)?.held is some(:content(content)) { content } else { none }
}

// The first `count` pieces, end to end. It's none unless they all have a content.
spec fn Incoming.spec_joined(self, name: Str, count: Int) -> [u8]? {
  if count <= 0 { return some([]) }
  (try @spec_joined(name, count - 1)) + (try @spec_content(name + pieces.spec_suffix(count)))
}

pub spec fn Incoming.spec_holds_pieces(self, name: Str, parts: [Text]) -> Bool {
  every at, part in parts { @spec_holds(name + pieces.spec_suffix(at + 1), part) }
}

pub spec fn Incoming.spec_has(self, name: [u8]) -> Bool {
  any sent_name, _ in @sent { sent_name == name }
}

pub spec fn Incoming.spec_has_piece(self, name: Str, number: Int) -> Bool {
  number >= 1 and @spec_has(name + pieces.spec_suffix(number))
}

// Whether an index was sent that lists this piece, and no more pieces than a browser could hold.
pub spec fn Incoming.spec_lists_piece(self, name: Str, number: Int) -> Bool {
  @sent.get(name)?.held is some(:content(head))
    and pieces.parse_index(head) is some(index)
    and 1 <= number <= index.count <= 255
}

spec fn Incoming.spec_has_pieces(self, name: Str, count: Int) -> Bool {
  every number in 1..=count { @spec_has_piece(name, number) }
}
