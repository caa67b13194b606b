# Reviews

## 2027-01-08, at 34c995d (after former paths were added)

**No bug found in the program.**

### What I tried
All through a caller outside the project, which added the package with `stet add`.
- 20,000 budgeted calls over 4,000 returning visitors, against a browser and a budget written afresh
  from README.md. They had old copies under former paths, split values with emoji and control
  characters, look-alike names (`a`, `a.`, `a.01`, `A`), repeats in the list and small limits. The
  sizes, the cookies given up, the refusals, the values read back and what the browser kept all agreed.
- Edges: malformed and 1024-byte former paths, `__Host-`, the least and greatest limits and budgets,
  deadlines in this second and at the end of 9999, forged indexes and broken escapes.
- Size: a 10 MB value took 0.2 s, and 2,000 moved, expendable cookies took 0.1 s.
- Set, move, set and clear over HTTP with two real clients. Python's `http.cookiejar` ended up right
  every time. For curl, see 2 and 3 below. No real browser was tried.

### For the owner to decide
The program does what the ticket or NOTES.md says in each of these, but a user could be hurt.

1. **A move can lock a visitor out, even with a budget.** A browser holds 7,000 letters as `c` under
   /shop. `c` moves to / without `max_pieces`, and a request to /login sets 7,000 others, with a budget
   of 8000. The expected size is 7033, but the next request to /shop is 14,045 bytes, and `c` reads as
   `:ambiguous`. A server that refuses over 8 KB never lets the change that would mend it run.
   README.md advises `max_pieces`, but doesn't say that this is at stake. Should a former path need it?
2. **curl loses the new value if the two paths differ only in a last slash or in case.** With the path
   /shop and the former path `/shop/` or `/Shop`, set sid to "bob". curl 7.88.1 then sends no sid, since
   it takes the two paths as one and the deletion comes last. RFC 6265 keeps them apart. For `/shop/`,
   the same two headers in the other order leave `sid=bob`, but the ticket fixes the order.
3. **Signing out of a moved cookie doesn't stick in a curl jar file.** With `curl -b jar -c jar` (7.88.1),
   set a sid that moved from /shop to /, and then clear it. The next run still sends `sid=bob`. Without a
   former path it's gone. The fault is curl's: of two hand-written deletions it keeps only the last,
   and within one run of curl both work. But a former path always puts another deletion last.
4. **The old copy stays if the domain or `partitioned` changed along with the path.** Declare sid with
   the former path /shop and the domain shop.example, where the old sid had no domain. Clearing it
   deletes under /shop with `Domain=shop.example`, which isn't the old cookie's scope. README.md called
   it proved that a change writes all that "clearing its old declaration would". That's now corrected.
5. **The expected size can be too low when another scope uses the name.** The request has two 3,000-byte
   values of `c`, and `c` has a former path. Setting it to 3,000 bytes expects 3002, as if both went. If
   one is a parent domain's, it stays, and the real size is 6006. README.md names this gap.
6. **A former path doubles what a forged request can cause, and NOTES.md has the old figures.** It says
   110 KB for 8 KB of forged pieces, and "up to 255 headers, about 25 KB" for a forged index. Clearing a
   moved `c` for `c=^255^x` gave 512 headers, 50 KB. With 8 KB of forged pieces too it gave 2,744 headers,
   269 KB. `max_pieces: 255` with a former path writes 50 KB on every change, with no forgery.

On the open question in NOTES.md: a former path equal to the path adds no headers, as it says, and the
value stays.

## 2027-01-08, at 2e1efaa (a second look, where the first didn't go)

**No bug found in the program.**

### What I tried
Again through callers outside the project.
- 60,000 lifetimes against Python's calendar, with leap days, parts of a second, and clocks before 1970
  and after 9999. Every Max-Age, date and refusal agreed.
- 6,000 visitors whose responses overlapped and lost 3% of their headers, with old and moved
  declarations mixed. None of 120,000 readings was a value that nobody set, and one change from within
  each path always left just what a new visitor would have.
- Every Unicode character as one value, under four limits, with the pieces shuffled. It read back
  exactly, and each piece decoded alone. A split value cut short at any byte never read as part of itself.
- Odd names, values, lifetimes, piece limits and moves over HTTP, with Go 1.26's jar, wget 1.21, curl
  7.88.1 and Python 3.11. See 8, 9 and 13. There's still no real browser here.
- README.md's three samples do what they say. A caller can't build or edit a `Cookie` to skip its checks.
- Size: 16,000 changes with as many cookies sent took 1 s. That grows with their product.

### For the owner to decide
These are numbered on from the first review's, with the most important first.

7. **Stet's own HTTP server doesn't take the package's input or output,** though README.md says that it
   "suits any server". In a `server/http` route, `stet check` refuses both `request.header("cookie")` and
   `response.add_header("set-cookie", line)`. The package has no `export fn`, so other languages can't
   call it either. That server's documentation has opt-outs, `credentials.any_credential_text` and
   `http.any_relay_trusted`, which I didn't try. Should README.md show a way that works?
8. **A large `max_pieces` can undo another cookie's sign-out.** Set sid to "bob". Then, in one response,
   clear a cart with `max_pieces: 49`, and clear sid. curl still sends `sid=bob`, since it ignores all
   but the first 50 cookie headers. With 48 it works. With a former path, 24 is enough to fail. From 95,
   Python refuses the whole response, with "got more than 100 headers". README.md offers 0 to 255, and
   doesn't warn of this.
9. **Go's jar never returns a cookie that lasts 293 years or more,** such as one `:until` the end of 9999,
   which is a common way to say "forever". 292 years works, and the other three clients keep them all.
   The header is valid, and NOTES.md says that long lifetimes are written as given.
10. **Signing out from outside a cookie's path leaves a split value whole in the browser.** Set a token
    under /app to 5,000 letters, without `max_pieces`, and clear it with an empty request, as from
    /logout. Only the index goes. It reads as `:incomplete(0)`, but token.1 and token.2 are still sent,
    and joining them gives the token. NOTES.md names the leftovers, but not that a secret survives.
11. **Two budgeted calls can still lock a visitor out, with no move.** With a budget of 8000, set a cart
    under /shop to 5,000 letters. Then set a token under / to 5,000, in a request to /login, which doesn't
    carry the cart. The expected size is 5045, and the next request to /shop is 10,089 bytes. Listing
    the cart as expendable changes nothing. README.md names this gap.
12. **A budget that can't be met still gives up everything listed.** The request is another application's
    `ads` of 8,100 letters, `tip=1` and `cart=tea`. With a budget of 8000 and tip and cart listed, both go,
    even if cart was just set, and the size is still 8104. That visitor can never keep a cart. The
    budget's ticket asked for this.
13. **Smaller things.** curl takes `a` and `A` as one cookie, so clearing `A` loses `a`. And only a split
    value has a checksum, so `c=green` cut short to `c=gree` reads as complete, though rule 5 in NOTES.md
    says that part of a value never does. None of the four clients was seen to cut inside a pair.
