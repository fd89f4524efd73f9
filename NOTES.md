# Notes

## Open questions
- **May a weaver press two pedals at once?** We assume not: each row takes one pedal, and each thread one shaft. Two feet could weave some designs with fewer pedals than we ask for.
- **Is a grid the whole strip, or one repeat of it?** We assume the whole strip, so a loose thread ends at the grid's edge. If a weaver repeats a grid, loose threads can join across the seam.
- **Do crosswise threads count as loose too?** We assume so, and on both faces of the cloth. The designer gives a limit for each direction.

## Rules that must always hold
1. If I weave a setup that I was sent, I get exactly the grid that goes with it.
2. A suggestion never needs more shafts or pedals than the weaver's loom has.
3. The cells that I protected never change.
4. Every altered cell is counted, and no other.
5. A suggestion never leaves a thread loose for longer than I allow.
6. When I ask about loose threads, I'm told of every one that's too long, and of no other.
7. I'm never told that my design needs more shafts or pedals than it does.
