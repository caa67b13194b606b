# Reviews

## 2027-01-08, at 34c995d (after former paths were added)

**No bug found in the program.**

### What I tried
All through a caller outside the project, which added the package with `stet add`.
- 20,000 budgeted calls over 4,000 returning visitors, against a browser and a budget written afresh
  from README.md. They had old copies under former paths, split values with emoji and control
  characters, look-alike names (`a`, `a.`, `a.01`, `A`), repeats in the list and small limits. The
  sizes, the cookies given up, the refusals, the values read back and what the browser kept all agreed.
- Edges: malformed and 1024-byte former paths, `__Host-`, the least and greatest limits and budgets,
  deadlines in this second and at the end of 9999, forged indexes and broken escapes.
- Size: a 10 MB value took 0.2 s, and 2,000 moved, expendable cookies took 0.1 s.
- Set, move, set and clear over HTTP with two real clients. Python's `http.cookiejar` ended up right
  every time. For curl, see 2 and 3 below. No real browser was tried.

### For the owner to decide
The program does what the ticket or NOTES.md says in each of these, but a user could be hurt.

1. **A move can lock a visitor out, even with a budget.** A browser holds 7,000 letters as `c` under
   /shop. `c` moves to / without `max_pieces`, and a request to /login sets 7,000 others, with a budget
   of 8000. The expected size is 7033, but the next request to /shop is 14,045 bytes, and `c` reads as
   `:ambiguous`. A server that refuses over 8 KB never lets the change that would mend it run.
   README.md advises `max_pieces`, but doesn't say that this is at stake. Should a former path need it?
2. **curl loses the new value if the two paths differ only in a last slash or in case.** With the path
   /shop and the former path `/shop/` or `/Shop`, set sid to "bob". curl 7.88.1 then sends no sid, since
   it takes the two paths as one and the deletion comes last. RFC 6265 keeps them apart. For `/shop/`,
   the same two headers in the other order leave `sid=bob`, but the ticket fixes the order.
3. **Signing out of a moved cookie doesn't stick in a curl jar file.** With `curl -b jar -c jar` (7.88.1),
   set a sid that moved from /shop to /, and then clear it. The next run still sends `sid=bob`. Without a
   former path it's gone. The fault is curl's: of two hand-written deletions it keeps only the last,
   and within one run of curl both work. But a former path always puts another deletion last.
4. **The old copy stays if the domain or `partitioned` changed along with the path.** Declare sid with
   the former path /shop and the domain shop.example, where the old sid had no domain. Clearing it
   deletes under /shop with `Domain=shop.example`, which isn't the old cookie's scope. README.md called
   it proved that a change writes all that "clearing its old declaration would". That's now corrected.
5. **The expected size can be too low when another scope uses the name.** The request has two 3,000-byte
   values of `c`, and `c` has a former path. Setting it to 3,000 bytes expects 3002, as if both went. If
   one is a parent domain's, it stays, and the real size is 6006. README.md names this gap.
6. **A former path doubles what a forged request can cause, and NOTES.md has the old figures.** It says
   110 KB for 8 KB of forged pieces, and "up to 255 headers, about 25 KB" for a forged index. Clearing a
   moved `c` for `c=^255^x` gave 512 headers, 50 KB. With 8 KB of forged pieces too it gave 2,744 headers,
   269 KB. `max_pieces: 255` with a former path writes 50 KB on every change, with no forgery.

On the open question in NOTES.md: a former path equal to the path adds no headers, as it says, and the
value stays.
