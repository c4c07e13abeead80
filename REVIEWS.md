# Reviews

## 2027-01-07, at 7bbd82e
**No bug found.**

### What was tried
All of it went through the running program, on Postgres 15. Only the bulk votes were loaded by SQL.
- 5,000 random votes, withdrawals, rulings, moves and pictures, against a model written for this
  review. Verdicts, ranges, `worse_than`, `earlier`, work lists, the queue and the retakes all agreed.
- 28 callers at once for 40 s, voting, ruling, moving, setting roles, recording pictures and reading
  the queue. None got a 5xx.
- Codes such as `null`, `007`, `1e5` and `-`, as buildings, places, accounts and pictures. Empty,
  repeated and malformed parameters, coordinates at their limits, no token and the wrong role.
- Voting through five pages of a work list, which skipped and repeated nothing.
- The largest batch and the largest picture, with the longest codes. A million buildings, also with
  stale Postgres statistics. With 5,000 districts, the queue took 12 s.
- Floods of reads from one account, kept or abandoned. Another's vote took 0.2 s at worst.
- A copy killed during a picture of 300,000 buildings, which saved nothing. That picture was then sent
  twice at once. It was recorded once, and both got the same reply.

Upgrading from an older build wasn't tried.

### For the owner to decide
Each of these was seen, and could hurt a user. None is counted as a bug, since it follows from a rule
in README.md or NOTES.md. The most serious come first.

1. **A building that's moved into a shaken square still looks undamaged.** Register a1 in the wrong
   square, and have two volunteers vote it undamaged. Record an aftershock for s1, and then correct a1's
   square to s1. It stays `undamaged` on the old votes, and s1's two buildings show 0 to 1, though
   nobody has seen either since. Should such a move reopen it?
2. **A large picture can stall work on the rest of the map.** During one of 300,000 buildings, 20
   volunteers voted on its buildings. A vote on a building outside it then waited 6 s, until the picture
   ended. With three votes on each building, an aftershock took 26 s for 80,000 and over 100 s for
   300,000. That's over twice the time per building that README.md gives.
3. **A coordinator can't be shut out while their picture runs.** During that last picture, the admin's
   `POST /accounts/cora/token` waited 30 s and got 503.
4. **A mistaken picture can't be undone.** An aftershock for the wrong square ends its votes and rulings
   at once, and no route brings them back. One request can name 1,000 squares.
5. **The queue's first square may be one where validators can't change the ranking.** District x is 1 to
   2, and y is 0 to 3 with all three ruled obscured. Districts p and q are both 10 to 14, with one unseen
   building to a square. First comes x's square (0.333334), though no grade there can part x from y
   until y has a new picture. The squares that could part p from q come after it (0.2). Rule 7 holds only
   because any overlap counts as "can affect".
6. **A half-registered district can have another declared worse than it.** With g at 1 to 1, and just
   one minor building of h registered, g is `worse_than` h. Registering two more of h's takes that back.
7. **`"move": true` also moves a code that's reused by mistake.** Sending graded h1 under a new district
   made that district 0 to 0, though nobody had seen it.
8. **Votes outlast their volunteers.** Two accounts voted a district down to 0 to 0. It stayed there
   after both had their tokens replaced.
9. **The admin can read anyone's vote,** by issuing a token for their account and reading `my_vote`.
10. **A coordinator can't see a volunteer's work list** (403), though the ticket lets whoever can list
    buildings use the filter. This is the open question in NOTES.md.

Also, a misspelled filter is ignored. So `GET /buildings?not_voted=ann` gives every building with 200,
which could pass for a work list.
