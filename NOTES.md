# Notes

## Open questions
- **Should buildings that an older build moved into a shaken square be reopened?** The ticket says that
  saved moves stay as they are, so such a building keeps its old grade. It also does if it's then moved
  among that aftershock's squares, which is the one exception to rule 21. Moving it out and back
  reopens it.

## Rules that must always hold
1. A place that nobody has seen never looks undamaged.
2. Each volunteer has one vote per building, and nobody else can cast or change it. Only a new
   picture, or a move into a shaken square, lets someone else end it.
3. A validator's grade overrides the votes, and only a validator can give one.
4. A building's verdict always follows from its current votes and ruling, however many people act
   at once.
5. Unseen, obscured and disputed buildings widen a range by exactly their number.
6. One district is declared worse than another only when their ranges don't overlap.
7. Validators aren't sent to a square that can't affect the ranking while there's one that can. A
   building that's ruled obscured doesn't make its square one that can.
8. Nobody is shown who cast a vote, other than their own. So nobody may see another account's work
   list, not even a coordinator or the admin.
9. Once the admin has replaced a token or changed a role, no write is saved under the old one.
10. One account's reads can't hold up other people's votes, or shut them out of the same report.
11. A building, with its verdict, never passes to another place unless the admin asked for a move.
12. No building is graded on one volunteer's word alone. It takes a ruling, or at least two
    volunteers who agree.
13. Validators are never sent to a square whose only uncertain buildings have been ruled obscured,
    and each such building still widens the range of its square, village and district.
14. Once an aftershock's picture has reached a building, it's never undamaged, minor or major on a
    vote or ruling from before that picture, however requests overlap.
15. Recording a picture never narrows a range, or changes its low end.
16. A picture is recorded once, for all of its squares or for none.
17. A vote or a ruling is only saved if it names the building's picture. One that a picture has set
    aside never counts again.
18. An entry in a building's `earlier` never changes.
19. A volunteer's work list never has a building on which their vote counts.
20. A volunteer who votes while they go through its pages misses no building, and gets none twice.
21. After a move, a building is never undamaged, minor or major on a vote or ruling from before an
    aftershock of its new square.
22. A picture never holds up a vote or a ruling outside its squares, unless its sender is already
    waiting for that picture.
23. A ruling is only lifted by a request that names the building's picture.

## Other rules
- A range covers registered buildings only.
- "Worse" compares the number of destroyed buildings, and not their share.
- The squares that "most affect the ranking" are those with the most impact, as README.md scores it.
- The latest ruling stands, and may be `obscured`.
- The votes of a volunteer who has been shut out by a new token still count.
- The admin is trusted with accounts, and so with their votes. Rules 2, 3 and 8 take whoever has an
  account's token to be its owner.
- A place exists only while it has a building. Any other gets 404, and never a range of 0 to 0 or an
  empty list. That holds for a later page too, if the place has been emptied since the first.
- Ranges that share even one count overlap, so two districts with the same exact count are tied.
- "Obscured" counts as an answer, so one "undamaged" against one "obscured" is a dispute.
- A building that's split between "minor" and "major" is disputed, and widens the range like any other.
- A village's code only has to be unique in its district. A square may cross any border.
- A batch of buildings is refused whole if one is invalid or two have the same code. Without
  `"move": true`, so is one that gives a known code another place, however slightly it differs.
- Batches and pictures that arrive together are saved or refused as if one came first.
- Buildings and accounts are never deleted.
- A square's latest picture is the one that was recorded last. A new building takes it even if the
  square has been empty in between.
- A picture is refused for its form (400) before its code (409), and for that before its squares (404).
  So one that's sent again gets its first reply even if a square has since been emptied.
- A picture that takes over 10 minutes gets 503. It may have been saved, and is safe to send again.
- A write to a building in a picture's squares waits, or gets 503, before its role and its body are
  checked.
- A `picture` that's null or isn't a code gets 400. One that was never recorded is stale like any other.
- Votes cast under a ruling are kept, and count again if it's lifted, unless a picture has set them
  aside. Any validator may lift it.
- `not_voted_by` gets the same 403 for every name but the caller's own, whether or not an account has
  it. An empty one gets 400, though the other filters take that as no filter.
- Each page of a work list is as things stood when it was read. A building that comes back after its
  page has been passed is there the next time through.
- An account's votes and rulings stay when it's given a new role or token. A read that's under way
  may still be answered.
- Everyone who's signed in can see who gave a ruling, and when. One that replaces another has its own time.
- The queue has every square with an uncertain building that isn't ruled obscured, up to its limit,
  even one whose impact is 0. Ties go to the square with more such buildings, and then by code.
- In each copy, three lists of buildings, three totals and three queues are read at once, and two of
  each at most for one account. The retakes count as a queue. A read that has waited 25 s for its turn
  gets 503.
