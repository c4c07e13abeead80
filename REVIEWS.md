# Reviews

## 2027-01-07, at 7bbd82e
**No bug found.**

### What was tried
All of it went through the running program, on Postgres 15. Only the bulk votes were loaded by SQL.
- 5,000 random votes, withdrawals, rulings, moves and pictures, against a model written for this
  review. Verdicts, ranges, `worse_than`, `earlier`, work lists, the queue and the retakes all agreed.
- 28 callers at once for 40 s, voting, ruling, moving, setting roles, recording pictures and reading
  the queue. None got a 5xx.
- Codes such as `null`, `007`, `1e5` and `-`, as buildings, places, accounts and pictures. Empty,
  repeated and malformed parameters, coordinates at their limits, no token and the wrong role.
- Voting through five pages of a work list, which skipped and repeated nothing.
- The largest batch and the largest picture, with the longest codes. A million buildings, also with
  stale Postgres statistics. With 5,000 districts, the queue took 12 s.
- Floods of reads from one account, kept or abandoned. Another's vote took 0.2 s at worst.
- A copy killed during a picture of 300,000 buildings, which saved nothing. That picture was then sent
  twice at once. It was recorded once, and both got the same reply.

Upgrading from an older build wasn't tried.

### For the owner to decide
Each of these was seen, and could hurt a user. None is counted as a bug, since it follows from a rule
in README.md or NOTES.md. The most serious come first.

1. **A building that's moved into a shaken square still looks undamaged.** Register a1 in the wrong
   square, and have two volunteers vote it undamaged. Record an aftershock for s1, and then correct a1's
   square to s1. It stays `undamaged` on the old votes, and s1's two buildings show 0 to 1, though
   nobody has seen either since. Should such a move reopen it?
2. **A large picture can stall work on the rest of the map.** During one of 300,000 buildings, 20
   volunteers voted on its buildings. A vote on a building outside it then waited 6 s, until the picture
   ended. With three votes on each building, an aftershock took 26 s for 80,000 and over 100 s for
   300,000. That's over twice the time per building that README.md gives.
3. **A coordinator can't be shut out while their picture runs.** During that last picture, the admin's
   `POST /accounts/cora/token` waited 30 s and got 503.
4. **A mistaken picture can't be undone.** An aftershock for the wrong square ends its votes and rulings
   at once, and no route brings them back. One request can name 1,000 squares.
5. **The queue's first square may be one where validators can't change the ranking.** District x is 1 to
   2, and y is 0 to 3 with all three ruled obscured. Districts p and q are both 10 to 14, with one unseen
   building to a square. First comes x's square (0.333334), though no grade there can part x from y
   until y has a new picture. The squares that could part p from q come after it (0.2). Rule 7 holds only
   because any overlap counts as "can affect".
6. **A half-registered district can have another declared worse than it.** With g at 1 to 1, and just
   one minor building of h registered, g is `worse_than` h. Registering two more of h's takes that back.
7. **`"move": true` also moves a code that's reused by mistake.** Sending graded h1 under a new district
   made that district 0 to 0, though nobody had seen it.
8. **Votes outlast their volunteers.** Two accounts voted a district down to 0 to 0. It stayed there
   after both had their tokens replaced.
9. **The admin can read anyone's vote,** by issuing a token for their account and reading `my_vote`.
10. **A coordinator can't see a volunteer's work list** (403), though the ticket lets whoever can list
    buildings use the filter. This is the open question in NOTES.md.

Also, a misspelled filter is ignored. So `GET /buildings?not_voted=ann` gives every building with 200,
which could pass for a work list.

## 2027-01-07, at b9113e6
**One bug found.** This review looked where the one above didn't.

### Bug: a large picture makes votes fail in squares that it doesn't name
**Input.** Register 250,000 buildings in 250 squares, with three votes on each, and 20,000 more in other
squares and another district. Start two copies. Send one an `aftershock` for the 250 squares. On the
other, have a single volunteer vote twice a second, each time on a new one of the 20,000. Nobody else
is calling.

**Right answer.** Each vote gets 200 at once. README.md says what waits for a picture: batches, other
pictures and votes on its buildings. It only has other requests held up once those have taken a copy's
connections, which is also the case in gap 2 above. Here, none of those was sent.

**What it did.** The picture took 102 s. A vote at 48 s waited 31 s and got 503, "it may have been
done", and hadn't been saved. Another waited 13 s, until the picture ended. Those in between got 200.
It grows with the picture, and in each run below every vote was outside its squares:

| Buildings in the picture | Volunteers | What their votes got |
|-|-|-|
| 20,000 | 12 | All 200, after 2 s at worst |
| 50,000 | 1 | All 200, after 4 s at worst |
| A million | 3 | 18 in a row got 503. None was answered with 200 for over three minutes |
| A million, with random 64-character codes | 30 | 153 got 503, and three reads of one building got 504 |

In that last run the picture itself got 503 after its 10 minutes, and wasn't saved. Sent again with
nobody voting, it took 471 s. The one with short codes took 362 s, where README.md gives 140 s.

### What else was tried
All of it went through the running program, on Postgres 15. Only the bulk votes and voters were loaded
by SQL.
- Upgrading from 950d81b and 531df69, with the old build still taking votes and two new copies starting
  at once. Then killing the upgrade from 950d81b at eight moments, and starting it again. Every verdict,
  vote and work list was right afterward, and neither old build would start once it had been replaced.
- Ending all of the database's sessions 40 times while six volunteers voted, which lost no vote that got
  200. A dump and a restore, after which the buildings, ranking, queue and retakes were the same.
- 5,000 random coordinates, and ones such as `-0.0` and `5e-324`, sent twice and read back. Repeated,
  unknown and mistyped JSON fields, a page's `next` cut short or passed to another copy, and odd paths.
- Buildings with 5,000 votes each, and with 365 earlier pictures. The queue of a million buildings,
  with 900 rulings of `obscured` that Postgres's statistics didn't know of, took 0.4 s.
- 2,000 connections from one account, reading one building, a list or the queue. Another's vote took
  0.05 s at worst. After 3,000 bad tokens, good ones from the same address still worked.

### For the owner to decide
Each of these was seen, and could hurt a user. An owner could have wanted it, so it isn't counted as a bug.

1. **A misspelled place looks like one with no damage, or no work left.** With no such district,
   `GET /buildings?district=d9&verdict=destroyed` gives 200 and no items. So does a work list for an
   unknown square. NOTES.md says that an unknown place gets 404, as it does on the routes for totals.
   Should that cover the filters too?
2. **Lifting a ruling can remove a newer one, and leaves no trace.** Val rules a building minor. After
   an aftershock, another validator rules it destroyed. Val's `DELETE`, meant for her own, gets 200 and
   removes theirs, even if its body names the old picture. No reply then shows that there was such a ruling.
3. **Restoring a backup lets back in someone who was shut out since.** Their old token got 401 before
   the restore, and cast a vote after it. README.md doesn't tell the admin to replace such tokens again.
