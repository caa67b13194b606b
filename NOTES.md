# Notes

## Open questions
- **Should `max_pieces` have a default?** It has none, since one would add deletions to every change
  of every cookie, and refuse large values. Without it:
  - Stale pieces stay if the request neither sends them nor lists them in an index, though the spec
    says that none do. That happens outside the cookie's path, when SameSite holds the cookie back,
    when another response lands first, and when a client cuts its Cookie header short, as curl does
    at 8 KB. A cleared cookie then reads as `:incomplete(0)`, until a change that sees those pieces.
  - A value of any size is written. 1 MB takes 248 cookies, which is more than a browser keeps for a
    site, so it may evict others.
- **Which change wins when two parts change one cookie?** The later one, with its lifetime. If they
  disagree on its protections or `max_pieces`, the response is refused as contradictory.
- **Is one name under two scopes a contradiction?** One call of `headers` refuses it, since a request
  can't say which scope a piece came from. Browsers keep them as two cookies, so the alternative is to
  write both, which would let one call move a cookie or clear it everywhere.
- **Should a response's deletions be capped?** They aren't, since a cap could leave real pieces. So a
  client's forged pieces can turn an 8 KB request into 110 KB of headers, and a forged index adds up
  to 255 headers, about 25 KB.

## Rules that must always hold
1. No header is larger than the size limit.
2. A cookie is deleted under the path and domain that it was declared with.
3. Shrinking or clearing a value leaves no stale piece behind, and deletes no piece that's needed.
   The first open question has the exception.
4. The next request gives back exactly the value that was set last.
5. A value with a missing piece is reported as incomplete. Part of a value, or a mix of two, is
   never passed off as the value.
6. Contradictory attributes are refused, and no name, path, domain or value can smuggle one in.
7. A cookie that nobody changed is left alone.

## Other rules
- Setting a cookie whose `:until` deadline is in the current second or earlier clears it. Setting an
  empty value doesn't.
- Lifetimes are written in whole seconds, as both Max-Age and Expires. One of over 400 days is
  written as given, though browsers shorten it.
- A size limit above 4096 acts as 4096, since browsers may drop larger cookies.
- Whether a limit is too small depends on neither the value nor the request's cookies.
- Headers come in the order in which their cookies were first changed. For each cookie, the declared
  name comes first, then its pieces, then the deletions.
- Every change writes its headers, even if the request already had that value or lacked the cookie.
- ASCII whitespace around a sent name or content is ignored. Quotes around a content are kept.
- A name that's sent twice with different contents reads as `:ambiguous`, unless the caller passes
  `:keep_first` to `Incoming.parse`. A missing piece is reported before an ambiguous piece.
- If a request carries one name from two scopes, their pieces can't be told apart. A value may then
  read as `:ambiguous` or `:damaged`, even with `:keep_first`, and even if it has lost a piece.
- An index that's ambiguous, or lists over 255 pieces, causes no deletions.
- Pieces with no index read as `:incomplete(0)`.
- Domains that differ only in case or a leading dot don't conflict. The last change's spelling is
  written.
- One call can't change a name under two scopes, so to move a cookie, clear the old declaration in
  one call of `headers` and set the new in another.
