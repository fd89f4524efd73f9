# Reviews

## 2027-01-09, of 09a638a
**No bug found.**

### What I tried
All of it went through the built server, and a checker written apart from it judged the answers.
- 15,875 tiny fits, mixing protected cells, repeats and selvedges, against trying every cloth. Every `impossible` was true, and every `found` had the fewest changes. One `none_found` had an answer (see 3 below).
- 20,000 `floats` calls and as many drafts, against the strip written out in full.
- About 2,200 fits from 12 by 12 to 1,024 by 64, most of them built from a known answer. No suggestion that I checked broke a rule, and all 600 cloths under stray marks were recovered or bettered.
- The largest grids, looms, repeats, selvedges and float limits, a line of 1 MiB and one a byte longer, odd ids, numbers and JSON, and README.md's examples.
- 17 large fits at once, a cancel from another connection, an id canceled and used again 200 times, the same fit on a busy server, 16 MB of calls sent before reading, a line sent slowly or in pieces, a client that leaves or closes its sending side, the idle timeouts, and a shutdown during a fit.

### For the owner to decide
Each follows the ticket or is a gap that README.md or NOTES.md names, but could hurt a user.

1. **Should a selvedge stay plain weave across a seam?** With an odd number of rows repeated `straight` down, it doesn't, and nothing says so. Fit `["###","###","###"]` with `selvedge` 1, both limits 2, 4 shafts and 4 pedals, twice straight down. It ends as `found` with `["#.#",".#.","#.#"]`, so both edge threads of the strip read `#.##.#`. That's the cloth that the ticket prescribes, but at every seam it has the ragged edge that the ticket set out to cure.
2. **Should a protected motif that reaches the edge stop a selvedge?** This is the open question in NOTES.md. The ticket's case 1 with its first row protected ends as `impossible`, naming row 1, column 6. The designer draws right up to the edge, so may meet this often, and is told of one cell for each call.
3. **`none_found` can come for a single protected motif that the loom could weave.** The repeat ticket accepted `none_found`, so this is only to show how often. It ended 24 of 400 fits whose motifs were cut from a twill or plain weave that met the call, and 23 of those were from a 16-shaft twill.
   - Take a 48 by 48 grid of `.`, and protect rows and columns 17 to 32. In that square, draw `#` where (row + column − 2) mod 16 is below 8. With both limits 8, 16 shafts and 16 pedals, it ends as `none_found`, though that twill over the whole grid meets the call. With 24 shafts and 24 pedals, it's `found`.
   - `["..","##","##","##","..",".."]`, with `protected` `["##","#.","#.","..","##",".#"]`, both limits 2, 3 shafts and 4 pedals, ends as `none_found`. Yet `["..","#.","##",".#","..","#."]` meets the call.
4. **A fit can be silent for longer than README.md's worst time of 50 seconds.** A random grid of 4,096 by 64, with a random 5% of its cells protected, both limits 5, 64 shafts and 64 pedals, sent nothing for 89 seconds and then ended as `none_found`. Like ones with a repeat and a selvedge took up to 129, four at a time. Grids of that size with solid motifs took under 50, so I don't count this as a bug.
