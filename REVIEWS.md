# Reviews

## 2027-01-09, of 09a638a
**No bug found.**

### What I tried
All of it went through the built server, and a checker written apart from it judged the answers.
- 15,875 tiny fits, mixing protected cells, repeats and selvedges, against trying every cloth. Every `impossible` was true, and every `found` had the fewest changes. One `none_found` had an answer (see 3 below).
- 20,000 `floats` calls and as many drafts, against the strip written out in full.
- About 2,200 fits from 12 by 12 to 1,024 by 64, most of them built from a known answer. No suggestion that I checked broke a rule, and all 600 cloths under stray marks were recovered or bettered.
- The largest grids, looms, repeats, selvedges and float limits, a line of 1 MiB and one a byte longer, odd ids, numbers and JSON, and README.md's examples.
- 17 large fits at once, a cancel from another connection, an id canceled and used again 200 times, the same fit on a busy server, 16 MB of calls sent before reading, a line sent slowly or in pieces, a client that leaves or closes its sending side, the idle timeouts, and a shutdown during a fit.

### For the owner to decide
Each follows the ticket or is a gap that README.md or NOTES.md names, but could hurt a user.

1. **Should a selvedge stay plain weave across a seam?** With an odd number of rows repeated `straight` down, it doesn't, and nothing says so. Fit `["###","###","###"]` with `selvedge` 1, both limits 2, 4 shafts and 4 pedals, twice straight down. It ends as `found` with `["#.#",".#.","#.#"]`, so both edge threads of the strip read `#.##.#`. That's the cloth that the ticket prescribes, but at every seam it has the ragged edge that the ticket set out to cure.
2. **Should a protected motif that reaches the edge stop a selvedge?** This is the open question in NOTES.md. The ticket's case 1 with its first row protected ends as `impossible`, naming row 1, column 6. The designer draws right up to the edge, so may meet this often, and is told of one cell for each call.
3. **`none_found` can come for a single protected motif that the loom could weave.** The repeat ticket accepted `none_found`, so this is only to show how often. It ended 24 of 400 fits whose motifs were cut from a twill or plain weave that met the call, and 23 of those were from a 16-shaft twill.
   - Take a 48 by 48 grid of `.`, and protect rows and columns 17 to 32. In that square, draw `#` where (row + column − 2) mod 16 is below 8. With both limits 8, 16 shafts and 16 pedals, it ends as `none_found`, though that twill over the whole grid meets the call. With 24 shafts and 24 pedals, it's `found`.
   - `["..","##","##","##","..",".."]`, with `protected` `["##","#.","#.","..","##",".#"]`, both limits 2, 3 shafts and 4 pedals, ends as `none_found`. Yet `["..","#.","##",".#","..","#."]` meets the call.
4. **A fit can be silent for longer than README.md's worst time of 50 seconds.** A random grid of 4,096 by 64, with a random 5% of its cells protected, both limits 5, 64 shafts and 64 pedals, sent nothing for 89 seconds and then ended as `none_found`. Like ones with a repeat and a selvedge took up to 129, four at a time. Grids of that size with solid motifs took under 50, so I don't count this as a bug.

## 2027-01-09, of 26c3b51
**No bug found.** This review looked where the one above didn't, and its four questions still stand.

### What I tried
All of it went through the built server, on four cores.
- About 650 fits of diamonds, blocks, stripes, circles and blank cloth, changing just the loom or the float limits to compare the answers.
- 140 point twills, satins, damasks and bordered strips of up to 4,096 by 64, on a loom with nothing to spare, under a few slips or a solid blot. 132 were recovered or bettered (see 2 below).
- 900 strips with protected motifs on five kinds of ground, with and without repeats and selvedges, each with a known answer. No last suggestion broke a float limit, changed a protected cell or miscounted. One fit ended as `none_found`, and the rest matched or bettered the known answer.
- 360 fits with float limits down to 1 and a single protected cell, which all did as well as plain weave, and 120 on a loom with one shaft or one pedal, against the exact answer (see 2).
- Memory: the largest `floats` reply 60 times over on a connection with 16 of the largest fits, and on 100 connections that weren't reading. Also lines of 1 MiB packed with tiny JSON values, and 1,000 large fits in a row on one connection.
- A full server, with 16 large fits on each of its 188 connections, which were then all reset. Quick calls were still answered, and the searches stopped and gave their memory back.
- About 5,500 tiny fits with random cancels, on eight connections at once. Each got one `done`, and nothing after it.
- Replies that take over a minute to read, with fits and further calls behind them. No connection was closed early.
- A shutdown with one client half closed and one not reading, a byte-order mark, CRLF, repeated fields, bad UTF-8, and an id that looks like HTTP.

### For the owner to decide
None breaks SPEC.md, README.md or NOTES.md, but each could hurt a user.

1. **Should a small fit wait as long as other people's large ones?** The ticket's case 2 takes 0.02 seconds on an idle server. Its `done` took 14 seconds while four other connections each ran four random grids of 1,024 by 256, with both limits 5, 8 shafts and 8 pedals. With grids of 4,096 by 64, 64 shafts and 64 pedals, it took 41 seconds, and 72 with eight such connections. Its best suggestion still came within half a second, but the designer can't know that it's the best until the `done`. One other connection with 16 such fits held it up for a second at most.
2. **The search can miss an easy answer on the largest and smallest looms.** README.md says that a smaller change may exist, so this is only to show by how much.
   - Counting from 0, draw 4,096 rows of 64 with `#` where (27 × row − column) mod 64 is 0. Flip the 20 cells at row 204i + 3, column (11i + 5) mod 64, for i from 0 to 19. With both limits 63, 64 shafts and 64 pedals, the last suggestion changes 114 cells, though undoing the 20 slips meets the call. Like satins on 8, 16 and 32 shafts got 20.
   - A larger loom can get a worse answer. One random 32 by 32 grid with both limits 2 got 241 changes with 32 shafts and 32 pedals, and 287 with 64 of each.
   - With one pedal or one shaft and nothing protected, 24 of 120 fits that had an answer ended as `none_found`, all with a float limit of 1. Such a loom weaves no real cloth.
3. **Should a slip in one call end the connection's other fits?** A call that gives `protected` twice, or has a byte that isn't UTF-8 in its grid, counts as a line that isn't a call. So it ends the connection, where a misspelled field is only refused. The message is "a call is a JSON object with an id of 1 to 64 bytes", which points at the id though the id is fine.
