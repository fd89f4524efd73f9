# From Pattern to Loom

This is a TCP server for textile designers and the weavers who make their strips. You draw a strip as a grid, and it tells you how to set up a loom to weave it. If a weaver's loom is too small for the design, or a thread would lie loose, it suggests small alterations that leave your protected motifs alone.

## A few weaving words
- The **warp** is the lengthwise threads, and the **weft** is the crosswise ones.
- A **grid** is a list of rows, with a column for each warp thread and a row for each weft thread. `#` means that the warp thread passes over, and `.` means that it passes under.
- A **shaft** is a frame that lifts a group of warp threads together. Each thread is on one shaft, so columns that differ need different shafts.
- A **pedal** lifts the shafts that are tied to it. The weaver presses one pedal for each row, so rows that differ need different pedals. A loom has only a few shafts and pedals.
- A **float** is a stretch where a warp or weft thread stays on one face of the cloth, front or back. A long one lies loose, and snags.
- **Plain weave** is the simplest cloth, in which every thread goes over one and under the next.

Rows, columns, shafts and pedals all count from 1.

## Fit a design to a loom
Build the server and start it:

    stet build
    tmp/main --listen 127.0.0.1:9000

It stores nothing and has no sign-in or encryption, so listen only where you trust the callers.

Once it says that it's listening, paste these three lines into bash in another terminal. They connect, send a `fit` call and print its two replies.

    exec 3<>/dev/tcp/127.0.0.1/9000
    echo '{"id":"ama","call":"fit","grid":["##..##",".##..#","..##.#","#..##."],"protected":["####..","####..","......","......"],"max_float":{"warp":2,"weft":2},"loom":{"shafts":4,"pedals":4}}' >&3
    head -n 2 <&3

This `grid` needs five shafts, and the `loom` has four. `protected` has `#` for each cell that mustn't change, and you may leave it out. `max_float` is the most cells that you allow a float to cross. The server answers:

    {"reply":"suggestion","id":"ama","changed":1,"changes":["......","......",".....#","......"],"grid":["##..##",".##..#","..##..","#..##."],"setup":{"shafts":4,"pedals":4,"threading":[1,2,3,4,1,2],"tie_up":["##..",".##.","..##","#..#"],"pedal_order":[1,2,3,4]}}
    {"reply":"done","id":"ama","outcome":"found"}

The suggestion alters one cell, in row 3 and column 6. `changes` marks the cells that differ from your grid, `changed` counts them, and `grid` is the altered design. The `setup` says how to weave it:
- `threading` gives each column's shaft.
- `tie_up` has a row for each pedal, with `#` for the shafts that it lifts.
- `pedal_order` gives each row's pedal.

A harder design may get several suggestions. They arrive as they're found, each with fewer changes than the last. Every fit ends with one `done`:

| `outcome` | Meaning |
|-|-|
| `found` | The last suggestion is the best that was found. A smaller change may exist. |
| `impossible` | The protected cells, the selvedge or the repeat rule out every cloth. `reason` says which rows or columns do, or names `down` or `across`. |
| `none_found` | The search found nothing, though something may exist. |
| `canceled` | You sent `{"id":"ama","call":"cancel"}`. |
| `failed` | A fault in the server stopped the search. |

## Calls
You send one JSON object on each line. Each has a `call` and an `id` of your choosing, which its replies repeat. To try the examples below, run this in bash, and then paste their `>` lines without the `>`:

    exec 3<>/dev/tcp/127.0.0.1/9000; cat <&3 & cat >&3

### draft: how to weave a grid
A `draft` gives the setup that weaves your grid as it is, with as few shafts and pedals as possible.

    > {"id":"a","call":"draft","grid":["##...##",".##.##.","..###..","#..#..#","##...##"]}
    < {"reply":"draft","id":"a","setup":{"shafts":4,"pedals":4,"threading":[1,2,3,4,3,2,1],"tie_up":["##..",".##.","..##","#..#"],"pedal_order":[1,2,3,4,1]}}

### floats: which threads lie loose
The reply says where each float that's longer than `max_float` begins.

    > {"id":"b","call":"floats","grid":["#.#.","#..#","###."],"max_float":{"warp":2,"weft":2}}
    < {"reply":"floats","id":"b","warp":[{"row":1,"column":1,"length":3,"face":"front"}],"weft":[{"row":3,"column":1,"length":3,"face":"back"}]}

### fit: what to change for a weaver's loom
A `fit` is the call that's shown above. It also mends any loose threads that you drew, even if the design fits the loom. You can send one for each weaver without waiting. They run side by side, and `draft` and `floats` calls are answered meanwhile.

A twill is a run of `#` and a run of `.`, repeated along a row, and moved one column the same way in each next row. A fit with no `repeat` or `selvedge` tries every twill whose runs are within both float limits, and together no longer than the loom has shafts or pedals. If one agrees with every protected cell, the fit ends as `found`, with no more changes than that twill.

A larger loom can get a worse answer. One random 32 by 32 grid, with both limits 2, got 234 changes with 32 shafts and pedals, but 292 with 64. A suggestion for a smaller loom also suits a larger one, so it can pay to ask for both.

### repeat: weaving a motif many times
`draft`, `floats` and `fit` take an optional `repeat`. Without it, the grid is the whole strip. `down` repeats the rows and `across` the columns, and one that's left out means once. Each needs `times`, from 1 to 10,000, and `way`. Three times `straight` turns lines 1 2 3 into 1 2 3 1 2 3 1 2 3, and three times `mirror` gives 1 2 3 2 1 2 3. A single line can't be mirrored.

A seam is where two copies meet. Floats are judged in the whole strip, seams included. This motif has no loose thread until it's repeated:

    > {"id":"d","call":"floats","grid":[".##.","#.#.","##.#","..#."],"max_float":{"warp":2,"weft":2},"repeat":{"down":{"times":3,"way":"straight"},"across":{"times":2,"way":"mirror"}}}
    < {"reply":"floats","id":"d","warp":[{"row":4,"column":3,"length":3,"face":"front","seam":true},{"row":4,"column":4,"length":3,"face":"back","seam":true}],"weft":[]}

Each float is listed once, in the grid's rows and columns, with the length of its longest copy. `seam` marks one that's longer than in the grid alone. A float that crosses a straight seam is listed where it begins, toward the grid's end, and any other at its lowest row or column.

A fit mends the seams too, and alters every copy alike:

    > {"id":"e","call":"fit","grid":[".##.","#.#.","##.#","..#."],"protected":["####","....","....","...."],"max_float":{"warp":2,"weft":2},"loom":{"shafts":4,"pedals":4},"repeat":{"down":{"times":3,"way":"straight"},"across":{"times":2,"way":"mirror"}}}
    < {"reply":"suggestion","id":"e","changed":2,"changes":["....","..##","....","...."],"grid":[".##.","#..#","##.#","..#."],"setup":{"shafts":3,"pedals":4,"threading":[1,2,3,1],"tie_up":[".##","#..","##.","..#"],"pedal_order":[1,2,3,4]},"strip":{"rows":12,"columns":7,"heddles":[3,2,2],"changed":9}}
    < {"reply":"done","id":"e","outcome":"found"}

Drafts and suggestions describe one copy, and add `strip`. That has the strip's `rows` and `columns`, its `heddles` (the lengthwise threads on each shaft) and, in a suggestion, all of its `changed` cells.

Three straight repeats are `impossible` on any loom:
- an odd number of lines woven more than once, where the threads that cross them have a limit of 1
- a single line woven more times than the limit of the threads that cross it
- with a `selvedge`, an odd number of rows woven `down` more than once

### selvedge: a firm edge
A selvedge is the firm edge of a strip. `fit` takes an optional `selvedge`, from 1 to 8. That many columns at each side of the grid become plain weave: `#` where a cell's row and column add up to an even number, and `.` elsewhere. The rest of the cloth is fitted around them, and the cells that they alter are counted like any others.

    > {"id":"f","call":"fit","grid":["##..##",".##..#","..##..","#..##."],"max_float":{"warp":3,"weft":3},"loom":{"shafts":8,"pedals":8},"selvedge":1}
    < {"reply":"suggestion","id":"f","changed":4,"changes":[".....#","......","#.....","#....#"],"grid":["##..#.",".##..#","#.##..","...###"],"setup":{"shafts":6,"pedals":4,"threading":[1,2,3,4,5,6],"tie_up":["##..#.",".##..#","#.##..","...###"],"pedal_order":[1,2,3,4]}}
    < {"reply":"done","id":"f","outcome":"found"}

If the two sides meet, the whole grid is plain weave. With a `repeat`, every copy has the selvedge, and it's plain weave down the whole strip. An odd number of rows woven `straight` down more than once would break it at every seam, so that's `impossible`. An even number of rows cures it, and so does a `mirror`.

Protected cells still never change. If the selvedge would change one, the fit is `impossible`, and `reason` names the first such cell.

## Errors
A call that can't be carried out gets an error that says why:

    > {"id":"c","call":"draft","grid":["#.","#"]}
    < {"reply":"error","id":"c","message":"\"grid\": row 2 isn't as long as row 1"}

A call with an unknown field, or with a field given twice at any depth, is refused, and the message names the field. A very long name is cut short. An error with an `id` leaves the connection and its fits running.

An error with no `id` ends them, and says why. That follows a line that's too long, isn't UTF-8, isn't JSON or hasn't exactly one good id, a minute of silence with no fit running or partway through a line, a full server or a shutdown. If you close your sending side, your fits carry on, and you get `{"reply":"working"}` for each second without news.

## Limits and speed
A grid may have 262,144 cells, and 4,096 on a side, however often it's repeated. A loom may have 64 shafts and 64 pedals, an id 64 bytes, and a line 1 MiB. A connection may run 16 fits at once. The server takes about eight connections for each GB of memory.

You may send 16 MiB of calls before you read any reply, which is enough for 16 of the largest fits. But if replies fill the connection and you read none for a minute, it's closed with no message, even if you're still sending. So on a slow link, read as you send.

A fit takes about a second for a 40 by 40 motif, and five for a strip of 1,024 by 256. But a fit can be silent for minutes: a random grid of 4,096 by 64, with 5% protected, both limits 5, 64 shafts and 64 pedals, sent nothing for 118 seconds and ended as `none_found`. Others may take longer, as may any on a busy server.

Fits take turns with the server's cores, and a small one only needs a few turns. On four cores, while four other connections each run four fits of 1,024 by 256, one that takes under half a second alone ends within ten.

## What's proved
`stet prove` checks that these rules hold for every input. The proofs run from the JSON line of a call to the reply that's made for it, apart from what the next section lists. They rely on Stet's JSON library, and don't rule out a panic, which would end one fit or one connection. They take it that each row uses one pedal, and that every thread is on one shaft.

- **Reading a call.** A valid call's grid is never refused, up to the limits above, and a mirror of a single line always is. A grid is read cell for cell. A fit works on just the grid, repeat, selvedge, loom, limits and protected cells that you sent. If you leave out `protected`, no cell is protected.
- **Drafts.** The setup weaves your grid exactly, and no setup does so with fewer shafts or pedals.
- **Floats.** The reply lists each float that's too long in the strip once, with its row, column, face, greatest length and `seam`, and lists no other.
- **Strips.** A `strip`'s rows, columns, heddles and altered cells are those of the strip written out in full. A call with no `repeat` gets no `strip`.
- **Suggestions.** How good the search's cloths are isn't proved. But each is checked before it's sent, and that check is proved to pass just the cloths that meet your call. So every suggestion:
  - has your fit's id, and a setup that weaves its grid within your loom
  - keeps the protected cells
  - leaves no thread of the strip loose for too long, seams included
  - marks and counts exactly the altered cells
  - has any selvedge that you asked for, on both sides of its grid, as plain weave down the whole strip, seams included
- **Numbering.** In drafts and suggestions, shafts and pedals are numbered in the order of their first use.
- **Impossible fits.** A fit only ends as `impossible` if no setup for that loom weaves a cloth that meets your call.
- **Reasons.** Whatever the search blames for an `impossible` really is at fault:
  - Rows or columns either need more pedals or shafts than the loom has, or hold a protected float that's too long in the strip. If the reason mentions the selvedge, its cells count as protected.
  - `down` or `across` is one of the three impossible repeats. The search always spots those.
  - A cell is a protected one that the selvedge would change. If there's such a cell, the search always spots one.
- **Getting an answer.** With nothing protected and at least two shafts and two pedals, a fit never ends as `impossible` or `none_found`, apart from the three impossible repeats. That holds with or without a selvedge.
- **The search's results.** If your design already meets the call, the search returns it unchanged. If it only lacks its selvedge, the search returns it with just that drawn in. A search that runs to its end reports `found` if it made a suggestion, and never otherwise.
- **Keeping fits apart.** A valid fit is accepted unless its id is in use or 16 are running, and then it's refused. Nothing is queued for a fit after its `done`, even if its id is used again. A `cancel` ends no fit but the one that it names.

## What's only tested
`stet test --scripts` tries these on examples and on generated inputs, but they aren't proved.

- The search's results and reasons, as described above, are passed on to you unaltered. It's proved that each suggestion and each `impossible` that you get is true, but not that a `done` has the search's own `outcome`.
- A `reason` is worded as it should be, and the protected cell that it names in a selvedge is the first.
- The search finds small changes. It's compared with trying every cloth on tiny designs, repeats and selvedges, and with known answers on larger ones.
- A fit with no `repeat` or `selvedge` does as well as any twill that agrees with its protected cells.
- Each suggestion has fewer changes than the last. That's proved of one round of the search, but not of handing the best count on to the next.
- A fit with protected cells usually finds a suggestion when one exists. It doesn't always.
- A protected float that's too long in the strip is spotted, and so are clashing motifs. Not all hopeless calls are, and the rest end as `none_found`.
- A repeat's other bad values and fields are refused, and a direction that's left out means once.
- A bad `selvedge` is refused, as is one on `draft` or `floats`, and a null one is as if left out.
- The largest grids can be repeated 10,000 times each way. A call's time and memory don't grow with `times`, but that was only measured.
- A fit gets the same suggestions on a busy server, and a small one ends within ten seconds among large ones.
- A fit ends as `canceled` or `failed` when it should, and a failed one harms no other.
- A repeated or unknown field is named, and a refused call ends no connection or other fit.
- Errors have the right words and ids, and floats are listed in order.
- A connection splits lines, tells a call from a line that isn't one, starts a worker for each fit and writes the replies to its socket. It also deals with timeouts, a client that stops reading or leaves, and a shutdown.
