# Notes

## Open questions
- Should a name that's made only of invisible characters be refused too? `--identify` then seems to
  leave that loop out of its part's line. Here it's still accepted, since only `|` was ruled out.

## Rules that must always hold
1. A model is accepted only if every loop closes and no two strands touch, and the model that's
   printed is as sound as the one that came in.
2. A move is accepted only if it sweeps through no other strand. The only other changes on the way
   to the printed model are closing gaps and stretching, which keep every connector's order along
   each axis. So stretching never changes which knot or link the model is.
3. The crossings come from a clean view, in which strands only meet by passing squarely over each
   other, and none is missed.
4. Linking numbers and coloring counts are exact, and the same before and after.
5. A loop is called unknotted only when it has been reduced to a simple square.
6. The printed model is never longer than the one that came in.
7. Loops are called held together only if they can't be pulled apart, and are put in different parts
   only if they can. Every loop is in exactly one part.
8. A loop's polynomial is exact, and the same however the model is bent, moved or tightened.
9. With the same rounds and seed, `--identify` gives every loop that the report without `--min-rod`
   calls knotted or unknotted that verdict, and puts every pair that it calls linked in one group.
10. With `--min-rod N`, no printed rod is shorter than N.
11. A model whose own rods are all at least N is never refused by `--min-rod N`, and never comes
    back with more units, or as many in more rods.
12. With the same rounds and seed, a report with `--min-rod` calls unknotted every loop that the
    report without it does.
13. For a model of up to eight loops, if the report says that any are linked, `--identify` shows a
    group of two or more.

## Other rules
- A simple square is four equal rods of any size. An oblong isn't one.
- A wall stands between two neighboring planes of the grid, so none fits between loops that reach
  the same plane.
- A loop that's tightened alone starts from the shape that was given, with the same rounds and seed.
- A loop that only becomes a 1 by 1 square when it's tightened alone isn't free for that reason.
- Parts are split in the given model and the tightened one, and aren't tightened again.
- "Shorter" means fewer units over all the loops, and then fewer rods. So a shorter model may have
  more rods, and one of its loops may have grown.
- The same model, rounds and seed always give the same report.
- Loops keep their names, order, direction of travel and handedness, but not their positions or
  starting points. A model that isn't improved stays where it was.
- Steps that carry straight on are one rod. A step that doubles back counts as touching.
- A line, and so a comment, ends at any of Unicode's line breaks, such as a carriage return alone.
- Any of Unicode's spaces separates words, including a no-break space.
- The first loop may go without a heading, and is then named `loop`.
- Two loops can't share a name. Capitals and accents make names different, but invisible characters
  and the way that an accent is encoded don't.
- Invisible characters don't make `|` an allowed name.
- Coordinates have to stay within 10^18 of 0, so that their differences fit in 64 bits.
- Coloring counts include the three colorings that use a single color.
- The crossings are those of the clearest of twelve views along the axes, so there may be more than
  the knot's least possible number.
