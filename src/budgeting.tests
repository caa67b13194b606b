test "two headers for one name never remove the same pair" {
  lines: List<Text> = ["a=; Max-Age=0; Path=/", "a=; Max-Age=0; Path=/shop"]
  expect growth(lines, Incoming.parse("")) == 0
  expect growth(lines, Incoming.parse("a=1")) == -"a=1; ".size
  expect growth(lines, Incoming.parse("a=1; a=1")) == -"a=1; a=1; ".size
  expect growth(lines, Incoming.parse("a=333; a=1; a=22")) == -"a=1; a=22; ".size
}
