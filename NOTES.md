# Notes

## Rules that must always hold
1. If I weave a setup that I was sent, I get exactly the grid that goes with it.
2. A suggestion never needs more shafts or pedals than the weaver's loom has.
3. The cells that I protected never change.
4. Every altered cell is counted, and no other.
5. When I repeat a suggestion as my call said, no thread is loose for longer than I allow, seams included.
6. I'm told of each float that's too long in the strip once, and of no other.
7. I'm never told that my design needs more shafts or pedals than it does.
8. I'm only told that a fit is impossible if it is, and the rows or columns that are named really are the trouble.
9. A strip's sizes, heddles and altered cells are what I'd count if I wove it all.
10. When I ask for a selvedge, every suggestion that I'm sent has it on both sides, as plain weave down the whole strip, seams included.
11. A refused call that has one good id, in valid JSON, never ends my connection or my other fits. A line of over 1 MiB is never read as a call, and ends the connection.
12. The same `fit` always gets the same suggestions, however busy the server is.

## Other rules
- Even a thread that's never lifted has a shaft, and a row that lifts nothing has a pedal.
- Floats are listed thread by thread, and in order along each thread.
- A strip's outer edges join nothing.
- A `repeat` that's empty, or once each way, still gets a `strip`, but counts as none when twills are tried.
- A null `repeat` or `protected` is as if left out. A null `down` or `across` is refused, and so is an unknown field that's null, such as a `selvedge` on `draft` or `floats`.
- Suggestions are ranked by the changes in one copy, and not in the whole strip.
- The selvedge takes shafts and pedals, and its cells count toward floats.
- A `reason` names each kind of `impossible` repeat that applies, and any trouble with the protected cells as well. Of the protected cells that the selvedge would change, it names only the first, reading row by row. Apart from that cell and ragged seams, it only blames the selvedge if nothing else was found to blame.
- Fits take turns in order, so small ones can't shut out a large one. A turn is a quarter of a second, or one round of the search if that's longer, so a small fit waits longer among slower fits or more connections.
- A call that gives its own `id` twice hasn't exactly one good id, even if they're alike or one is bad. An `id` further in is a field like any other.
- If a call has several faults, a repeated field is the one that's named. One that's nested over 10,000 levels deep isn't seen, and its call is refused for the value that holds it.
- A fit's id is only in use on its own connection, and a `cancel` is refused if no fit with its id is running there.
- Once unread replies fill a connection, its fits pause, and calls that arrive meanwhile wait until the client reads.
