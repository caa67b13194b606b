fn size_of(header: [u8], repeats: Repeats) -> i128 {
  header_size(Incoming.parse(header, repeats).footprint)
}

test "a request's size counts every part that isn't empty, and two bytes between them" {
  repeats = each(Repeats.all)
  expect size_of(each("", " ", "; \t;;"), repeats) == 0
  expect size_of(each("=", "x", " ;x; "), repeats) == 1
  expect size_of(each("a=1; a=1", "a=1;a=2;"), repeats) == 8
  expect size_of("\ta = é \t; ", repeats) == 6
  expect size_of("a=4444;a=1;  junk ;; b=2; b=2", repeats) == 27
  expect size_of([0xff, '=', 0xfe, ';', 0], repeats) == 6
}

test "the shortest pair of a name is found wherever it comes" {
  header = each("a=1; a=4444", "a=4444; a=1; a=22", "a = 1;  a=1 ", "a; A=; a=1")
  incoming = Incoming.parse(header, each(Repeats.all))
  expect incoming.shortest("a").first == "a=1; ".size
  expect incoming.shortest("b") == Shortest { first: 0, second: 0 }
}

test "the two shortest pairs are those that sorting would find" (
  sizes: List<u8>,
  repeats: Repeats,
) {
  pairs = sizes.map(size => "a={"x".repeat(size % 5)}")
  sorted = pairs.map(pair => "{pair}; ".size).sorted()
  expect Incoming.parse(pairs.join("; a; b=; "), repeats).shortest("a")
    == Shortest { first: sorted.get(0) else 0, second: sorted.get(1) else 0 }
}
