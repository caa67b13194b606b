# Notes

## Open questions
- Do "slashes at their ends" include a path's first slashes? For now only those at the end count, so
  /shop and //shop are an ordinary move. curl keeps those two apart.

## Rules that must always hold
1. No header is larger than the size limit.
2. A cookie is deleted under the path and domain that it was declared with, and otherwise only under
   its former path, with the same domain.
3. Shrinking or clearing a value leaves no stale piece behind, and deletes no piece that's needed.
   The exception is under `max_pieces`, below.
4. The next request gives back exactly the value that was set last.
5. A value with a missing piece is reported as incomplete. Part of a value, or a mix of two, is
   never passed off as the value.
6. Contradictory attributes are refused, and no name, path, domain or value can smuggle one in.
7. A cookie that nobody changed is left alone, unless it's given up for a budget.
8. A budgeted answer's expected size is within the budget, or no larger than the request's. For a
   browser that sends all its cookies, held under their declared scopes or former paths, it's the
   exact size of the next Cookie header.
9. Only listed cookies are given up, each one whole, and none that could be spared within the budget.
   If everything fits, the headers are just those written without a budget.
10. Every promise about headers holds of budgeted ones too, with a cookie given up counting as
    cleared.
11. After a change to a cookie, nothing is left under its former path that clearing it there would
    have removed. The exception is the value just set, if the two paths are the same.
12. Whatever a browser held under the former path, a value that's set reads back exactly, if no third
    scope uses its name.
13. A value that's set survives its own response, also in a client that ignores a path's case and last
    slash.
14. A cookie is only ever read from pairs with exactly its name or its pieces' names, apart from spaces
    and tabs.

## Other rules
- `max_pieces` has no default. Without it:
  - Stale pieces stay if the request neither sends them nor lists them in an index. That happens
    outside the cookie's path, when SameSite holds the cookie back, when another response lands first,
    and when a client cuts its Cookie header short, as curl does at 8 KB. A cleared cookie then reads
    as `:incomplete(0)`, until a change that sees those pieces.
  - Pieces under a former path stay in the same way, if they're higher than those that the change
    sets. They take room that a budget can't see.
  - Only a budget limits a value's size. 1 MB takes 248 cookies, which is more than a browser keeps
    for a site, so it may evict others.
- The last change to a cookie wins, with its lifetime.
- Deletions aren't capped, since a cap could leave real pieces. So a client's forged pieces can turn
  an 8 KB request into 110 KB of headers, and a forged index adds up to 255 headers, about 25 KB.
- Setting a cookie whose `:until` deadline is in the current second or earlier clears it. Setting an
  empty value doesn't.
- Lifetimes are written in whole seconds, as both Max-Age and Expires. One of over 400 days is
  written as given, up to the most for a Max-Age, though browsers shorten it.
- A size limit above 4096 acts as 4096, since browsers may drop larger cookies.
- Whether a limit is too small depends on neither the value nor the request's cookies. It has to
  leave room for the deletions under a former path too, and a refusal gives the size that suits both
  paths.
- Headers come in the order in which their cookies were first changed. For each cookie, the declared
  name comes first, then its pieces, then the deletions, and last those under its former path,
  which come first if the paths look alike.
- Under a former path, the name is deleted first, then each piece that was set, in rising order, and
  then higher pieces.
- Every change writes its headers, even if the request already had that value or lacked the cookie.
- Only spaces and tabs around a sent name are ignored. With any other byte there it's another name,
  which no header removes.
- Any ASCII whitespace around a sent content is ignored. Quotes around a content are kept.
- A name that's sent twice with different contents reads as `:ambiguous`, unless the caller passes
  `:keep_first` to `Incoming.parse`. A missing piece is reported before an ambiguous piece.
- If a request carries one name from two scopes, their pieces can't be told apart. A value may then
  read as `:ambiguous` or `:damaged`, even with `:keep_first`, and even if it has lost a piece.
- An index that's ambiguous, or lists over 255 pieces, causes no deletions.
- Pieces with no index read as `:incomplete(0)`.
- Domains that differ only in case or a leading dot don't conflict. The last change's spelling is
  written.
- Changes to one name under two scopes are refused, so to move a cookie to another domain, clear the
  old declaration in one call of `headers` and set the new in another.
- In an expected size, no sent pair is removed twice. If a former path gives a name a second header,
  that removes its second shortest pair, or nothing if only one was sent.
- In a request's size, whitespace beside a pair's `=` counts. A part with no `=` has no name, so no
  header removes it.
- When a refusal for the budget compares what changes add, each pair that's added or removed counts
  with its two bytes of separator, and a cookie counts with all its pieces.
- An expendable cookie that's listed twice is given up at its first place, with the domain spelled as
  at its last, just as clearing the whole list would write it.
