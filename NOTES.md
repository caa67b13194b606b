# Notes

## Open questions
- **What if the request doesn't show every piece that the browser holds?** It doesn't when it's
  outside the cookie's path, when SameSite holds the cookie back, or when another response lands
  first. By default only the pieces that were sent are expired. A cookie that declares `max_pieces`
  has every unused number up to it expired as well. That costs headers, so it isn't the default.
- **Which change wins when two parts change one cookie?** The later one, with its lifetime. If they
  disagree on its scope or protections, the response is refused as contradictory.

## Rules that must always hold
1. No header is larger than the size limit.
2. A cookie is deleted under the path and domain that it was declared with.
3. Shrinking or clearing a value leaves no stale piece behind, and deletes no piece that's needed.
4. The next request gives back exactly the value that was set last.
5. A value with a missing piece is reported as incomplete. Part of a value, or a mix of two, is
   never passed off as the value.
6. Contradictory attributes are refused, and no name, path, domain or value can smuggle one in.
7. A cookie that nobody changed is left alone.
