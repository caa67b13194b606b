// Compares budgets with a slow model, which writes the headers afresh for every set of cookies that
// it thinks of giving up, and builds the next Cookie header to measure it.

import cookieheaders {
  Attributes, Budgeted, Change, ChangeError, Cookie, Incoming, Repeats, headers,
  headers_within_budget,
}
import ./browser { Browser }
import ./helpers { no_cookies, now, play_visit, request_from }

const size_limit = 160

data Model { request: Text, repeats: Repeats, changes: List<Change>, expendable: List<Cookie> }

// The parts as they were sent, since whitespace that doesn't count can still be part of a name.
fn Model.parts(self) -> List<Text> {
  @request.split(';').map(part => "{part}").filter(part => not part.trim().is_empty())
}

fn size_of(parts: [Text]) -> Int { parts.map(part => part.trim()).join("; ").size }

fn is_named(part: Str, name: Str) -> Bool {
  part.has('=') and part.cut('=').0.trim_chars(ascii_set(" \t")) == name
}

fn Model.headers_without(self, lost: [Cookie]) -> List<Text> {
  clears = lost.map(cookie => Change.clear(cookie))
  headers(@changes + clears, Incoming.parse(@request, @repeats), now, size_limit)
}

fn Model.parts_after(self, lines: [Text]) -> List<Text> {
  var parts = @parts().sorted_by(part => part.trim().size), added = List<Text>()
  for line in lines {
    name = line.cut('=').0
    if parts.find_where(part => is_named(part, name)) is some(at) { _ = parts.remove(at) }

    if not line.contains("; Max-Age=0;") { added.push(line.cut(';').0) }
  }

  parts + added
}

fn Model.size_without(self, lost: [Cookie]) -> Int { size_of(@parts_after(@headers_without(lost))) }

fn Model.answer(self, budget: Int) -> Budgeted {
  _ = @headers_without([])
  _ = @headers_without(@expendable)

  var lost = List<Cookie>()
  for cookie in @expendable {
    size = @size_without(lost)
    if size > budget and @size_without(lost + [cookie]) < size { lost.push(cookie) }
  }

  for cookie in lost.reversed() {
    others = lost.filter(other => other.name != cookie.name)
    if @size_without(others) <= budget { lost = others }
  }

  size = @size_without(lost)
  if size > budget and size > size_of(@parts()) {
    fail ChangeError { name: @culprit(), reason: :over_budget(size) }
  }

  given_up = lost.map(cookie => cookie.name)
  Budgeted { headers: @headers_without(lost), given_up, expected_size: size }
}

fn Model.culprit(self) -> Text {
  var culprit = "", most = -1
  for name in @changes.map(change => change.cookie().name) {
    if @expendable.any(cookie => cookie.name == name) { continue }
    alone = Model { ..self, changes: @changes.filter(change => change.cookie().name == name) }
    bytes = @parts_after(alone.headers_without([])).sum(part => "{part.trim()}; ".size)
    if bytes > most { (culprit, most) = (name, bytes) }
  }

  culprit
}

// With so few cookies, the request, the changes and the list often overlap.
table Kind   | label: Str {
  plain      | "a"
  piece_like | "a.1x"
  capped     | "b"
  lasting    | "c"
  ended      | "d"
  moved      | "e"
}

fn Kind.declare(self) -> Cookie {
  Cookie.declare(@label, match self {
    :plain | :piece_like => Attributes {}
    :capped => Attributes { max_pieces: 4, domain: "shop.example" }
    :lasting => Attributes { lifetime: :lasting(1h), path: "/shop" }
    :ended => Attributes { lifetime: :until(now) }
    :moved => Attributes { former_path: "/shop" }
  })
}

type Wish = set(Kind, u8) | set_escaped(Kind) | clear(Kind)

fn Wish.change(self) -> Change {
  match self {
    :set(kind, size) => :set(kind.declare(), "x".repeat(size))
    :set_escaped(kind) => :set(kind.declare(), " é=; Max-Age=0;")
    :clear(kind) => :clear(kind.declare())
  }
}

// What follows a cookie's name in one part of a request.
table Form    | text: Str {
  head        | "="
  spaced      | " = "
  index       | "=^2^"
  first_piece | ".1="
  stray_piece | ".7="
  foreign     | ".01="
  malformed   | ""
  returned    | "\r="
  fed_piece   | ".1\u{c}="
}

// What comes before the name.
table Lead  | text: Str {
  nothing   | ""
  tab       | "\t"
  form_feed | "\u{c}"
}

type Outcome = answered(Budgeted) | refused(ChangeError)

fn outcome(respond: fn() -> Budgeted fails ChangeError) -> Outcome {
  :answered(respond() catch error { return :refused(error) })
}

test "a budget agrees with the model" (
  parts: List<(Lead, Kind, Form, u8)>,
  wishes: List<Wish>,
  listed: List<Kind>,
  repeats: Repeats,
) {
  set_time_limit(120s)
  request = parts
    .map(((lead, kind, form, size)) => "{lead.text}{kind.label}{form.text}{"y".repeat(size)}")
    .join(" ;; ")
  changes = wishes.map(wish => wish.change())
  expendable = listed.map(kind => kind.declare())
  model = Model { request, repeats, changes, expendable }
  incoming = Incoming.parse(request, repeats)

  // Answers change at the sizes that can be reached, so try each of those and one byte less.
  var choices: List<List<Cookie>> = [[]]
  for kind in Set.of(listed) { choices += choices.map(lost => lost + [kind.declare()]) }

  for size in Set.of(choices.map(lost => model.size_without(lost))) {
    for budget in [size, size - 1] {
      expect outcome(
        () => headers_within_budget(changes, incoming, now, budget, expendable, size_limit)
      ) == outcome(() => model.answer(budget))
    }
  }
}

data Visit { wishes: List<Wish>, listed: List<Kind> }

test "a browser sends just the expected size, and is never taken over the budget" (
  visits: List<Visit>,
  spare: u8,
) {
  budget = 20 + 3 * Int(spare)
  var browser = Browser {}
  browser.receive("ads=someone else's")
  for visit in visits {
    before = request_from(browser)
    changes = visit.wishes.map(wish => wish.change())
    expendable = visit.listed.map(kind => kind.declare())
    answer = headers_within_budget(
      changes, before, now, budget, expendable, size_limit,
    ) catch error {
      expect error.reason is :over_budget(size) and size > budget
      continue
    }

    var unlimited = copy browser
    play_visit(edit unlimited, changes, size_limit)
    for line in answer.headers { browser.receive(line) }
    expect browser.cookie_header().size == answer.expected_size and answer.expected_size <= budget

    for kind in Kind.all {
      reading = request_from(browser).read(kind.declare())
      if answer.given_up.has(kind.label) {
        expect visit.listed.has(kind) and reading == :absent
      } else {
        expect reading == request_from(unlimited).read(kind.declare())
      }
    }
  }
}
