fn read_a(header: [u8]) -> Reading { Incoming.parse(header).read(Cookie.declare("a")) }

expect read_a(each("a=x%20y", "b=1; a=x%20y; c=2", ";; a = x%20y\t;")) == :complete("x y")
expect read_a("a=x=y=") == :complete("x=y=")
expect read_a("a=") == :complete("")
expect read_a(each("", "A=1", "aa=1", "a", "b=a=1")) == :absent
expect read_a(each("a=100%", "a=%FF")) == :damaged

test "someone else's bad cookie doesn't hide a good one" {
  expect read_a(concat(["b=%; c=\"; junk; ", [0xff, '=', 0xfe], "; a=1"])) == :complete("1")
}

test "a name that's sent twice is ambiguous if its contents differ" {
  expect read_a("a=1; a=1") == :complete("1")
  expect read_a(each("a=1; a=2", "a=1; a=2; a=1")) == :ambiguous
  expect Incoming.parse("a=1; a=2", :keep_first).read(Cookie.declare("a")) == :complete("1")
}
