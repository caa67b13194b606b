fn read_a(header: [u8]) -> Reading { Incoming.parse(header).read(Cookie.declare("a")) }

expect read_a(each("a=x%20y", "b=1; a=x%20y; c=2", ";; a = x%20y\t;")) == :complete("x y")
expect read_a("a=x=y=") == :complete("x=y=")
expect read_a("a=") == :complete("")
expect read_a(each("", "A=1", "aa=1", "a", "b=a=1")) == :absent
expect read_a(each("a=100%", "a=%FF")) == :damaged

expect read_a(`a="x"`) == :complete(`"x"`)

test "an unsplit value that's cut short is noticed only if that breaks an escape" {
  expect read_a("a=gree") == :complete("gree")
  expect read_a("a=green%2") == :damaged
}

test "someone else's bad cookie doesn't hide a good one" {
  expect read_a(concat(["b=%; c=\"; junk; ", [0xff, '=', 0xfe], "; a=1"])) == :complete("1")
}

test "a name that's sent twice is ambiguous if its contents differ" {
  expect read_a("a=1; a=1") == :complete("1")
  expect read_a(each("a=1; a=2", "a=1; a=2; a=1")) == :ambiguous
  expect Incoming.parse("a=1; a=2", :keep_first).read(Cookie.declare("a")) == :complete("1")
}

const index_of_abc = "a=^3^44bc2cf5ad770999"

test "pieces are joined by number, and not in the order that they came" {
  expect read_a("a.3=c; a.1=a; {index_of_abc}; a.2=b") == :complete("abc")
}

test "any missing piece makes a value incomplete" {
  expect read_a("a.1=a; a.2=b; a.3=c") == :incomplete(0)
  expect read_a("{index_of_abc}; a.2=b; a.3=c") == :incomplete(1)
  expect read_a("{index_of_abc}; a.1=a; a.3=c") == :incomplete(2)
  expect read_a("{index_of_abc}; a.1=a; a.2=b") == :incomplete(3)
  expect read_a("{index_of_abc}; a.1=a; a.1=X; a.2=b") == :incomplete(3)
  expect read_a("a=^9223372036854775807^0; a.1=a") == :incomplete(2)
}

test "a leftover piece isn't part of the value" {
  expect read_a("{index_of_abc}; a.1=a; a.2=b; a.3=c; a.4=d") == :complete("abc")
  expect read_a("a=x; a.1=a; a.1=b") == :complete("x")
}

test "a piece of another value is noticed" {
  expect read_a("{index_of_abc}; a.1=a; a.2=X; a.3=c") == :damaged
  expect read_a("{index_of_abc}; a.1=a; a.2=b; a.2=X; a.3=c") == :ambiguous
}

expect read_a(each("a=^", "a=^1", "a=^0^ef46db3751d8e999", "a=^-1^0", "a=^x^0")) == :damaged
expect read_a("a.0=x; a.01=x; a.sig=x; aa.1=x; a.b.1=x") == :absent

test "a name with a control character beside it doesn't pass as one with a protected prefix" {
  id = Cookie.declare("__Host-id")
  for header in [
    "\u{c}__Host-id=evil",
    "\n__Host-id=evil",
    "__Host-id\r=evil",
    "\u{c}__Host-id.1=evil",
  ] {
    expect Incoming.parse(header).read(id) == :absent
  }

  for header in ["__Host-id=good; \u{c}__Host-id=evil", "a=1; \t__Host-id\t =good"] {
    expect Incoming.parse(header).read(id) == :complete("good")
  }
}

test "a content still loses any whitespace around it" {
  expect read_a("a=\u{c}\n x\r\t") == :complete("x")
}

test "any byte beside a name, but a space or a tab, makes it another name" {
  byte = u8(each(0..256))
  if byte is ';' | '=' { return }  // These end a name.

  is_blank = byte is ' ' | '\t'
  for padding in [concat([[byte]]), concat([" ", [byte], "\t"])] {
    for (before, after) in [(padding, List<u8>()), (List<u8>(), padding), (padding, padding)] {
      expect read_a(concat([before, "a", after, "=x"]))
        == if is_blank { :complete("x") } else { :absent }
      expect read_a(concat(["{index_of_abc}; a.1=a; a.2=b;", before, "a.3", after, "=c"]))
        == if is_blank { :complete("abc") } else { :incomplete(3) }
    }
  }
}
