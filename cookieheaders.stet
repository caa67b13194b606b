// Writes the Set-Cookie headers that bring a browser's cookies to a desired state.

pub module

// Much of the input comes from a client.
must only panic explicitly

import ./src/budget_rules
import ./src/budgeting
import ./src/declaration
import ./src/request
import ./src/response
import ./src/rules

// The largest cookie that RFC 6265 asks browsers to keep, counting its name, value and attributes.
const browser_size_limit = 4096

// A cookie's name and attributes, which have been checked. Make one with `Cookie.declare`.
pub type Cookie = declaration.Cookie

// A cookie's scope, lifetime and protections.
pub type Attributes = declaration.Attributes
pub type Lifetime = declaration.Lifetime
pub type SameSite = declaration.SameSite

// Why `Cookie.declare` refused a cookie.
pub type DeclarationError = declaration.DeclarationError

// The cookies of one request. Make it with `Incoming.parse`, and get values from it with `read`.
pub type Incoming = request.Incoming
pub type Reading = request.Reading
pub type Repeats = request.Repeats

// What one part of an application wants: `:set(cookie, value)` or `:clear(cookie)`.
pub type Change = response.Change

// Which cookie a response was refused for, and why.
pub type ChangeError = response.ChangeError
pub type Reason = response.Reason

// What `headers_within_budget` returns.
pub type Budgeted = budgeting.Budgeted

// Returns the values of the Set-Cookie headers that carry out the changes. Send each as a header of
// its own. Where several changes are to one cookie, the last wins. Pieces that a changed cookie no
// longer needs are deleted, if `incoming` has them or an index that lists them. A changed cookie
// that has a former path is also deleted there, and so is each piece that it sets.
//
// None is longer than `size_limit` bytes, nor than 4096, beyond which a browser may drop a cookie.
pub fn headers(
  changes: [Change],
  incoming: Incoming,
  now: Moment,
  size_limit: Int = 4096,
) -> List<Text> fails ChangeError {
  claim if succeeds {
    every line in result { line.size <= size_limit and line.size <= 4096 }
  }

  // Each header is for a changed cookie or one of its pieces, with the declared attributes. Only a
  // deletion can have the former path instead.
  claim if succeeds {
    every line in result {
      any change in changes { rules.is_in_scope(line, change.cookie()) }
    }
  }

  // A cookie's headers set or clear it as its last change asks. They delete each piece that the
  // browser may hold and the new value doesn't need, and do nothing else.
  claim if succeeds {
    every at, change in changes {
      if rules.is_last(changes, at) {
        rules.carries_out(rules.lines_for(result, change.cookie()), change, incoming, now)
      }
    }
  }

  // No header undoes another, so a piece that's needed is never deleted.
  claim if succeeds { rules.only_moves_repeat(result, changes) }

  // Conflicting declarations are refused, and nothing is refused without cause.
  claim if succeeds { rules.all_agree(changes) }
  claim if fails error { rules.is_fair(error, changes, now, min(size_limit, 4096)) }

  combined = response.combine(changes)
  response.write(combined, incoming, now, min(size_limit, browser_size_limit))
}

// Like `headers`, but keeps the next request's Cookie header within `budget` bytes. To make room it
// clears cookies from `expendable`, which lists the least valuable first. If the size would still
// be over the budget, and larger than this request's, the call fails with `:over_budget`.
pub fn headers_within_budget(
  changes: [Change],
  incoming: Incoming,
  now: Moment,
  budget: Int,
  expendable: [Cookie] = [],
  size_limit: Int = 4096,
) -> Budgeted fails ChangeError {
  // The size is that of the headers that are returned, and no response locks a visitor out.
  claim if succeeds {
    result.expected_size == budget_rules.expected_size(result.headers, incoming)
  }

  claim if succeeds {
    budget_rules.is_allowed(result.expected_size, budget, incoming)
  }

  // The headers are those for the changes and then clears of listed cookies, so all that `headers`
  // promises holds of them.
  claim if succeeds {
    any all: List<Change> {
      budget_rules.adds_clears(all, changes, result.given_up, expendable)
        and headers(all, incoming, now, size_limit) returns lines
        and lines == result.headers
    }
  }

  // If everything fits, the budget changes nothing.
  claim if succeeds
      and headers(changes, incoming, now, size_limit) returns unbudgeted
      and budget_rules.expected_size(unbudgeted, incoming) <= budget {
    result.headers == unbudgeted and result.given_up.is_empty()
  }

  // The changes' refusals come first, then the list's, and the only other is for the budget.
  claim if headers(changes, incoming, now, size_limit) fails error { fails error }
  claim every all: List<Change> {
    if budget_rules.clears_list(all, changes, expendable)
        and headers(changes, incoming, now, size_limit) returns _ {
      if headers(all, incoming, now, size_limit) fails error {
        fails error
      } else if fails refusal {
        budget_rules.is_overrun(refusal, changes, incoming, budget, expendable)
      }
    }
  }

  // No cookie is given up that could be spared.
  claim if succeeds and headers(changes, incoming, now, size_limit) returns unbudgeted {
    every cookie in expendable {
      if result.given_up.has(cookie.name) {
        budget_rules.expected_size(
          budget_rules.sparing(cookie, result.headers, unbudgeted),
          incoming,
        ) > budget
      }
    }
  }

  // Nothing is refused for the budget that giving up the whole list would allow.
  claim every all: List<Change> {
    if budget_rules.clears_list(all, changes, expendable)
        and headers(changes, incoming, now, size_limit) returns _
        and headers(all, incoming, now, size_limit) returns lines
        and budget_rules.is_allowed(budget_rules.expected_size(lines, incoming), budget, incoming) {
      succeeds
    }
  }

  keeping_all = headers(changes, incoming, now, size_limit)

  // This runs even with room to spare, so that a mistake in the list shows on every request.
  clears = expendable.map(cookie => Change.clear(cookie))
  losing_all = headers(changes + clears, incoming, now, size_limit)

  options = budgeting.Options.weigh(clears, keeping_all, losing_all, incoming)
  needed = options.choose(budget)
  chosen = needed.map(loss => loss.clear)

  spec call = budgeting.Call { changes, clears, incoming, now, size_limit }
  proof budgeting.choice_adds_up(call, options.losses, needed, chosen)

  written = headers(changes + chosen, incoming, now, size_limit)
  size = budgeting.expected_size(written, incoming)

  // A visitor who is already over the budget has to be able to sign out.
  if size > budget and size > budgeting.expected_size([], incoming) {
    fail ChangeError { name: options.most_grown(changes, expendable), reason: :over_budget(size) }
  }

  given_up = chosen.map(clear => clear.cookie().name)
  Budgeted { headers: written, given_up, expected_size: size }
}
