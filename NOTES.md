# Notes

## Open questions
- Should a line of over 1 MiB still end the connection, if it's valid JSON with one good id? Rule 11 can be read to cover it, but such a line is never read, and the ticket doesn't name that limit. For now it ends the connection.

## Rules that must always hold
1. If I weave a setup that I was sent, I get exactly the grid that goes with it.
2. A suggestion never needs more shafts or pedals than the weaver's loom has.
3. The cells that I protected never change.
4. Every altered cell is counted, and no other.
5. When I repeat a suggestion as my call said, no thread is loose for longer than I allow, seams included.
6. I'm told of each float that's too long in the strip once, and of no other.
7. I'm never told that my design needs more shafts or pedals than it does.
8. I'm only told that a fit is impossible if it is, and the rows or columns that are named really are the trouble.
9. A strip's sizes, heddles and altered cells are what I'd count if I wove it all.
10. When I ask for a selvedge, every suggestion that I'm sent has it on both sides, as plain weave down the whole strip, seams included.
11. A refused call that has one good id, in valid JSON, never ends my connection or my other fits.
12. The same `fit` always gets the same suggestions, however busy the server is.

## Other rules
- Each row takes one pedal, and each thread one shaft.
- Crosswise floats count as well as lengthwise ones, on both faces of the cloth.
- A strip's outer edges join nothing.
- An empty `repeat` means once each way, and still gets a `strip`. A null one is as if left out, as with `protected`, but a null `down` or `across` is refused.
- A mirror of a single line is refused even if `times` is 1.
- A call's time and memory don't grow with `times`.
- Suggestions are ranked by the changes in one copy, and not in the whole strip.
- Every thread is on a shaft and every row has a pedal, even a thread that's never lifted or a row that lifts nothing.
- Shafts and pedals are numbered in the order of their first use.
- Loose threads are listed thread by thread, and in order along each thread.
- A suggestion also mends loose threads that the designer drew, even if the design fits the loom.
- A design that already fits, with no loose thread in its strip, comes back as a suggestion with no changes. With a `selvedge`, a design that fits once the selvedge is drawn in comes back with just those changes.
- The selvedge is part of the cloth: its altered cells are counted, it takes shafts and pedals, and its cells count toward floats.
- A `selvedge` on `draft` or `floats` is refused even if it's null, as any unknown field is.
- With nothing protected, a loom with at least two shafts and two pedals always gets a suggestion, however many changes that takes, with or without a selvedge. The exceptions are the three `impossible` repeats in README.md.
- A `repeat` that's once each way counts as none when twills are tried. With nothing protected, every twill agrees with the protected cells.
- If both the repeat and the protected cells rule out every cloth, the reason names both. It also names each kind of `impossible` repeat that applies.
- A reason also names any protected cell that the selvedge would change, but only the first, reading row by row. Apart from that cell and ragged seams, it only blames the selvedge if nothing else was found to blame.
- Fits take turns in order, so small ones can't shut out a large one. A turn is a quarter of a second, or one round of the search if that's longer, so a small fit waits longer among slower fits or more connections.
- A call with an unknown field is refused, so a misspelled `protected` can't leave a motif unprotected.
- A call that gives its own `id` twice hasn't exactly one good id, even if they're alike or one is bad. An `id` further in is a field like any other.
- If a call has several faults, a repeated field is the one that's named. One that's nested over 10,000 levels deep isn't seen, and its call is refused for the value that holds it.
- A `fit` is refused if one with its id is running on that connection, and a `cancel` if none is.
- Once unread replies fill a connection, its fits pause, and calls that arrive meanwhile wait until the client reads.
