# Notes

## Rules that must always hold
1. No header is larger than the size limit.
2. A cookie is deleted under the path and domain that it was declared with, and otherwise only under
   its former path, with the same domain. A change leaves nothing under a different former path that
   clearing the cookie there would have removed.
3. Shrinking or clearing a value leaves no stale piece behind, and deletes no piece that's needed.
   The exception is a piece that the change can't know of, when there's no `max_pieces`.
4. The next request gives back exactly the value that was set last, if no other scope uses its name.
   That holds whatever the browser had under the former path, and also in a client that ignores a
   path's case and last slash.
5. A split value with a missing piece is reported as incomplete. Part of a split value, or a mix of
   two, is never passed off as the value.
6. A cookie is only ever read from pairs with exactly its name or its pieces' names, apart from spaces
   and tabs.
7. Contradictory attributes are refused, and no name, path, domain or value can smuggle one in.
8. Only a cookie that's changed, or given up for a budget, gets headers.
9. A budget gives up only listed cookies, each one whole, and none that could be spared. Its headers
   are those for the changes and then a clear of each cookie given up, so these rules hold of them too.
10. A budgeted answer's expected size is within the budget, or no larger than the request's. For a
    browser that sends all its cookies, held under their declared scopes or former paths, it's the
    exact size of the next Cookie header.

## Other rules
These are the ones that neither SPEC.md nor README.md gives.

### Writing
- Every change writes its headers, even if the request already had that value or lacked the cookie.
- Headers come in the order in which their cookies were first changed. Under a cookie's path, its name
  comes first, then the pieces that are set, and then the deletions.
- Deleted pieces come in rising order, up to `max_pieces` or the count in the sent index, whichever is
  higher. Any others follow in the order that they were sent.
- Only slashes at the end make paths look alike, so /shop and //shop are an ordinary move.
- Setting an empty value doesn't clear the cookie.
- Lifetimes are written in whole seconds, as both Max-Age and Expires. One of over 400 days isn't
  shortened to that, though browsers shorten it.
- Whether a limit is too small depends on neither the value nor the request's cookies. A refusal gives
  the size that suits both the path and the former path.
- Domains that differ only in case or a leading dot don't conflict. The last change's spelling is
  written.
- Deletions aren't capped, since a cap could leave real pieces. So a client's forged pieces can turn
  an 8 KB request into 110 KB of headers, and a forged index adds up to 255 headers, about 25 KB. A
  former path doubles these, to 220 KB and to 510 headers, about 50 KB.

### Reading
- A sent name with any byte beside it but a space or a tab is another name, which no header removes.
- Any ASCII whitespace around a sent content is ignored. Quotes around a content are part of it.
- A missing piece is reported before an ambiguous piece.

### Budgets
- In a request's size, whitespace beside a pair's `=` counts. A part with no `=` has no name, so no
  header removes it.
- When a refusal for the budget compares what changes add, each pair that's added or removed counts
  with its two bytes of separator, and a cookie counts with all its pieces.
- An expendable cookie that's listed twice is given up at its first place, with the domain spelled as
  at its last, just as clearing the whole list would write it.
