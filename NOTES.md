# Notes

The *given* model is the one that came in, the *tightened* model is the search's result for it, and
the *printed* model is the one to build. Only `--min-rod` makes the last two differ.

## Rules that must always hold
1. A model is accepted only if every loop closes and no two strands touch, and the same is true of
   the printed model.
2. A move is accepted only if it sweeps through no other strand. The only other changes on the way
   to the printed model are closing gaps and stretching, which keep every connector's order along
   each axis. So the printed model is the same knot or link as the given one.
3. The crossings come from a clean view, in which strands only meet by passing squarely over each
   other, and none is missed.
4. Linking numbers, coloring counts and each loop's polynomial are exact, and the same however the
   model is bent, moved or tightened.
5. A loop is called unknotted only when it has been reduced to a simple square. With the same rounds
   and seed, a report with `--min-rod` calls unknotted every loop that the report without it does.
6. The printed model is never longer than the given one, and has no rod shorter than `--min-rod`. A
   given model that has no such rod is never refused, and never comes back with as many units in
   more rods.
7. Loops are called held together only if they can't be pulled apart, and are put in different parts
   only if they can. Every loop is in exactly one part.
8. With the same rounds and seed, `--identify` keeps what the report without `--min-rod` concludes.
   A loop that's knotted or unknotted there has the same verdict, and a linked pair is in one group.
   If the report says that any loops of a model of up to eight are linked, there's a group of two or
   more.

## Other rules
- A wall stands between two neighboring planes of the grid, so none fits between loops that reach
  the same plane.
- A loop that's tightened alone starts from its given shape, with the same rounds and seed.
- Units are counted over all the loops, and rods only break a tie. So a tightened model may have
  more rods than the given one, and one of its loops may have grown.
- The same model, rounds and seed always give the same report.
- Loops keep their handedness, but not their places or starting points, unless the model isn't
  improved at all.
- Steps that carry straight on are one rod. A step that doubles back counts as touching.
- A line, and so a comment, ends at any of Unicode's line breaks, such as a carriage return alone.
  Any of Unicode's spaces separates words, including a no-break space.
- The first loop may go without a heading, and is then named `loop`.
- Two loops can't share a name. Capitals and accents make names different, but invisible characters
  and the way that an accent is encoded don't. So invisible characters don't make `|` an allowed
  name, though a name made only of them is accepted.
- Coordinates have to stay within 10^18 of 0, so that their differences fit in 64 bits.
- Coloring counts include the three colorings that use a single color.
- The crossings are those of the clearest of twelve views along the axes, so there may be more than
  the knot's least possible number.
