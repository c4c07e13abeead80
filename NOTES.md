# Notes

## Rules that must always hold
1. A place that nobody has seen never looks undamaged.
2. Each volunteer has one vote per building, and nobody else can cast or change it. Only a new
   picture, or a move into a shaken square, lets someone else end it.
3. A validator's grade overrides the votes, and only a validator can give one.
4. A building's verdict always follows from its current votes and ruling, however many people act
   at once.
5. No building is graded on one volunteer's word alone. It takes a ruling, or at least two
   volunteers who agree.
6. Unseen, obscured and disputed buildings widen the range of their square, village and district by
   exactly their number. That includes those that are ruled obscured.
7. One district is declared worse than another only when their ranges don't overlap.
8. Validators aren't sent to a square that can't affect the ranking while there's one that can. A
   building that's ruled obscured doesn't count for that, and they're never sent to a square whose
   only uncertain buildings are ruled obscured.
9. Nobody is shown who cast a vote, other than their own. So nobody may see another account's work
   list, not even a coordinator or the admin.
10. Once the admin has replaced a token or changed a role, no write is saved under the old one.
11. A building, with its verdict, never passes to another place unless the admin asked for a move.
12. Once an aftershock has reached a building, or the building has been moved into one of its squares,
    it's never undamaged, minor or major on a vote or ruling from before that aftershock, however
    requests overlap. The one exception is a move that an older build saved (README.md, "Upgrading").
13. Recording a picture never narrows a range, or changes its low end.
14. A picture is recorded once, for all of its squares or for none.
15. A vote is only cast, and a ruling only given or lifted, by a request that names the building's
    picture. A vote or a ruling that has been set aside never counts again.
16. An entry in a building's `earlier` never changes.
17. A volunteer's work list never has a building on which their vote counts. If they vote while they go
    through its pages, they miss no building, and get none twice.
18. One account's reads can't hold up other people's votes, or shut them out of the same report.
19. A picture never holds up a vote or a ruling outside its squares, unless its sender is already
    waiting for that picture.

## Other rules
These are the ones that neither SPEC.md nor README.md gives.

### Accounts
- The admin is trusted with accounts, and so with their votes. Rules 2, 3 and 9 take whoever has an
  account's token to be its owner.
- An account's votes and rulings still count once it has a new role or token, even if that was done to
  shut someone out. A read that's under way may still be answered.
- Buildings and accounts are never deleted.

### Places and batches
- A place exists only while it has a building. The totals of any other get 404, and never a range of
  0 to 0. A list's later page gets 404 too, if its place has been emptied since the first.
- A village's code only has to be unique in its district. A square may cross any border.
- A batch is refused whole if one of its buildings is invalid, or two have the same code. An empty
  batch is accepted.
- Without `"move": true`, a known building's coordinates have to match exactly.
- Batches that arrive together are saved or refused as if one came first.

### Votes and rulings
- The latest ruling stands. Everyone who's signed in can see who gave it, and when. One that replaces
  another has its own time.
- Votes cast under a ruling are kept, and count again if it's lifted, unless they've been set aside.
- A `picture` that's null gets 400. One that was never recorded is stale like any other.

### Pictures
- A square's latest picture is the one that was recorded last. A new building takes it even if the
  square has been empty in between.
- A picture is refused for its form (400) before its code (409), and for that before its squares (404).
  So one that's sent again gets its first reply even if a square has since been emptied.
- A picture that runs out of its 10 minutes while it's being saved gets 503. It may have been saved,
  and is safe to send again.
- A write to a building in a picture's squares waits, or gets 503, before its role and its body are
  checked.

### Lists and reports
- Ranges that share even one count overlap, so two districts with the same exact count are tied.
- The queue has every square with a building that counts, up to its limit, even one whose impact is 0.
- `not_voted_by` gets the same 403 whether or not an account has that name.
- Each page of a work list is as things stood when it was read. A building that comes back after its
  page has been passed is there the next time through.
- In each copy, three lists of buildings, three totals and three queues are read at once, and two of
  each at most for one account. The retakes count as a queue. A read that has waited 25 s for its turn
  gets 503.
