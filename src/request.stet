// Reads values from the cookies that a browser sent.

import ./declaration { Cookie }
import ./encoding

// What to do about a name that's sent twice with different contents. That happens when another path
// or a sibling subdomain has set it too, and the request doesn't say which one is whose.
pub type Repeats =
  | report      // Read it as `:ambiguous`.
  | keep_first  // Browsers send the one with the longest path first.

pub type Reading =
  | complete(Text)
  | absent
  | damaged    // It can't be decoded.
  | ambiguous  // It was sent twice, with different contents.

pub type Incoming { sent: Map<Text, Sent> }

type Sent = content(List<u8>) | ambiguous

// Parses the value of a Cookie header. Pass "" if there's none, and join several with "; ". It
// never fails, since a cookie that someone else wrote badly mustn't hide the others.
pub fn Incoming.parse(header: [u8], repeats: Repeats = :report) -> Incoming {
  var sent = Map<Text, Sent>()
  for pair in header.split(';') {
    (before, after) = pair.cut('=')

    // A cookie with no name, or one that isn't text, can't be one that was declared.
    untrimmed = after else continue
    name = before.trim().utf8() else continue

    content = Sent.content(untrimmed.trim())
    if sent.get(name) is some(earlier) {
      if repeats is :report and earlier != content { sent[name] = :ambiguous }
    } else {
      sent[name] = content
    }
  }

  Incoming { sent }
}

// Returns a cookie's value, or the reason why there's none.
pub fn Incoming.read(self, cookie: Cookie) -> Reading {
  head = @sent.get(cookie.name) else return :absent
  :content(content) = head else return :ambiguous
  decoded(content)
}

fn decoded(encoded: [u8]) -> Reading {
  if encoding.decode(encoded) is some(value) { :complete(value) } else { :damaged }
}
