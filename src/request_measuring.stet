// Measures a request, for budgets. `Incoming.parse` takes the measurements as it goes, since a
// second pass would have to look every name up again.

part of request

// A browser puts "; " between cookies.
const separator_size = 2

// The bytes that a part takes in a Cookie header, with a separator. Unlike sizes, these add up.
pub fn part_footprint(part: [u8]) -> Size {
  if part.is_empty() { 0 } else { part.size + separator_size }
}

// The size of a Cookie header whose parts have this footprint. The last needs no separator.
pub fn header_size(footprint: i128) -> i128 { max(footprint, separator_size) - separator_size }

// The footprints of a name's two shortest pairs, with 0 for one that wasn't sent. No response has
// more than two headers for a name, so none removes a third.
internal data Shortest { first: Size = 0, second: Size = 0 }

fn Shortest.including(self, footprint: Size) -> Shortest {
  if footprint < @first { return Shortest { first: footprint, second: @first } }
  if @second == 0 or footprint < @second { Shortest { ..self, second: footprint } } else { self }
}

internal fn Incoming.shortest(self, name: Str) -> Shortest {
  @sent.get(name)?.shortest else Shortest {}
}

internal spec fn Incoming.spec_shortest(self, name: [u8]) -> Shortest {
  @sent.get(name)?.shortest else Shortest {}
}

// Whether the footprint counts all of these parts, and each name has its two shortest pairs.
spec fn Incoming.spec_measures(self, parts: [[u8]]) -> Bool {
  @footprint == parts.sum(part => spec_part_footprint(part))
    and (every name: Text {
      spec_are_shortest(@spec_shortest(name), spec_footprints(parts, name))
    })
    and every _, entry in @sent { entry.shortest.first > 0 }
}

spec fn spec_part_footprint(part: [u8]) -> Int {
  if part.trim().is_empty() { 0 } else { (part.trim() + "; ").size }
}

// The footprints of the `name=content` pairs that have this name.
spec fn spec_footprints(pairs: [[u8]], name: [u8]) -> [Int] {
  claim every footprint in result { footprint > 0 }

  last = pairs.last() else return []
  (before, after) = last.cut('=')
  earlier = spec_footprints(pairs[..pairs.size - 1], name)
  if not spec_spells(before, name) or after is none {
    earlier
  } else {
    earlier + [spec_part_footprint(last)]
  }
}

spec fn spec_are_shortest(shortest: Shortest, footprints: [Int]) -> Bool {
  opaque
  spec_has_rank(shortest.first, 0, footprints) and spec_has_rank(shortest.second, 1, footprints)
}

// Whether sorting the footprints would put this one at index `rank`. Past their end it's 0.
spec fn spec_has_rank(footprint: Int, rank: Int, footprints: [Int]) -> Bool {
  if rank >= footprints.size { return footprint == 0 }
  footprints.count(other => other < footprint)
    <= rank
    < footprints.count(other => other <= footprint)
}

proof fn adding_keeps_shortest(shortest: Shortest, footprints: [Int], added: Size) {
  require spec_are_shortest(shortest, footprints), shortest.first > 0
  require every footprint in footprints { footprint > 0 }

  claim spec_are_shortest(shortest.including(added), footprints + [added])

  Shortest { first, second } = shortest
  counts_rise(footprints, first, second)
  counts_rise(footprints, second, first)
  counts_rise(footprints, added, first)
  counts_rise(footprints, added, second)
}

// A higher bound has at least as many footprints under it.
proof fn counts_rise(footprints: [Int], low: Int, high: Int) {
  claim footprints.count(other => other < low) <= footprints.count(other => other <= low)
  claim if low < high {
    footprints.count(other => other <= low) <= footprints.count(other => other < high)
  }
}
