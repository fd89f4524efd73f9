# Notes

## Open questions
- **May a weaver press two pedals at once?** We assume not: each row takes one pedal, and each thread one shaft. Two feet could weave some designs with fewer pedals than we ask for.
- **Is a grid the whole strip, or one repeat of it?** We assume the whole strip, so a loose thread ends at the grid's edge. If a weaver repeats a grid, loose threads can join across the seam, as they did in half of the suggestions for small random designs.
- **Do crosswise threads count as loose too?** We assume so, and on both faces of the cloth. The designer gives a limit for each direction.
- **Is `none_found` a good enough answer?** We assume so, though it doesn't tell a designer whether to try another loom or give up a motif. It comes for calls that are hopeless, such as a row longer than `max_float.weft` on one shaft. It also comes for some that aren't: 2 of 12 designs of 64 by 64, whose four protected motifs were cut from a 16-shaft twill that met the call. An exact search would settle each, but could take far longer.
- **How long may a client go without reading?** We assume a minute, once replies have filled its connection. That drops a client that first sends 16 large fits at 100 KB/s. A longer wait would let a dead client hold its place for longer.

## Rules that must always hold
1. If I weave a setup that I was sent, I get exactly the grid that goes with it.
2. A suggestion never needs more shafts or pedals than the weaver's loom has.
3. The cells that I protected never change.
4. Every altered cell is counted, and no other.
5. A suggestion never leaves a thread loose for longer than I allow.
6. When I ask about loose threads, I'm told of every one that's too long, and of no other.
7. I'm never told that my design needs more shafts or pedals than it does.
8. I'm only told that a fit is impossible if it is, and the rows or columns that are named really are the trouble.

## Other rules
- Every thread is on a shaft and every row has a pedal, even a thread that's never lifted or a row that lifts nothing.
- Shafts and pedals are numbered in the order of their first use.
- Loose threads are listed thread by thread, and in order along each thread.
- A suggestion also mends loose threads that the designer drew, even if the design fits the loom.
- A design that already fits, with no loose thread, comes back as a suggestion with no changes.
- With nothing protected, a loom with at least two shafts and two pedals always gets a suggestion, however many changes that takes.
- The same `fit` always gets the same suggestions, however busy the server is.
- A call with an unknown field is refused, so a misspelled `protected` can't leave a motif unprotected.
- A `fit` is refused if one with its id is running on that connection, and a `cancel` if none is.
- Once unread replies fill a connection, its fits pause, and calls that arrive meanwhile wait until the client reads.
