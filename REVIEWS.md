# Reviews

## 2027-01-08, at 308290c
No bug found.

### For the owner to decide
README.md or NOTES.md names each of these gaps. All were seen in the built program.

1. **Should `--min-rod` refuse a model that would grow?** It does, since the printed model may never
   be longer than the one that came in. So the ticket's own case, a tight trefoil of 24 units, exits 1
   with `--min-rod 2`, and doesn't give the 36-unit model. examples/trefoil.txt is refused with 4.

   It can also refuse a model that already fits the kit, including its own output (3 of 400 random
   models). This one was printed with `--min-rod 2`. Given back with the same option, it gets "would
   take 110 units, which is longer than the model that came in (98)":

       r0 at 0,3,4: y+3 x+4 y-5 x-3 z-2 y+3 z+4 x+4 z-6 x-3 z+5 x+2 y-4 z-4 y+7
         x-2 z+4 y-2 z-3 x+4 y-4 x-4 z-2 y+2 x+3 z+2 x-3 z+2 x-2

2. **Should stretching take away "unknotted"?** Add `spare at 0,20,0: x+9 z+7 x-9 z-7` to
   examples/two-rings.txt, and red is unknotted. With `--min-rod 2`, its square is stretched to 3 by 2,
   and the report says "red is undecided: it didn't become a square". It then advises `--identify`,
   which exits 2 if it's added to the same command. About one in six of the random reports below lost
   a verdict this way.

3. **May `--identify` say less than a report with `--min-rod`?** NOTES.md says that it could, and it
   does. With `--rounds 0 --min-rod 3`, r0 is unknotted, and with `--rounds 0 --identify` it's
   undecided. Neither is false, and with the default rounds `--identify` calls it unknotted too.

       r0 at 8,40,32: x+16 y-32 z-24 x-8 y+16 z+32 x+24 y+8 z-40 x-40 y-16 z+24
         x+32 y-16 z-8 x-24 y+40 z+16
       r1 at -1,15,11: x+2 y+2 x-2 y-2
       r2 at -1,15,20: x+2 y+2 x-2 y-2

4. **Does the time for huge polynomials matter?** README.md gives 15 seconds at 2,000 crossings, but
   it depends on the knot. The (44, 45) torus knot, with 1,979 crossings, took 0.7 s with
   `--rounds 0 --identify`. A Turk's head of 27 strands and 28 turns, with 1,991 crossings and 2,629
   rods, took 93 s. That's far beyond a classroom model.

A heading that lacks its `at` can still turn a link into two free loops without warning. The owner
has settled that, and README.md warns of it.

### What was tried
- 3,000 random models of one to six loops, with N from 1 to 100, against a separate calculation from
  a slanted view. It compared linking numbers, colorings, polynomials, verdicts, parts, groups,
  stretching, refusals and which strand the diagram puts on top. All agreed, as did the 16 given cases.
- About 50 odd inputs: empty and unfinished models, the same loop twice, joined files, comments and
  names that look like headings, invisible and control characters, and numbers at the limits.
- Wrong and clashing options, a link, a pipe and a folder as the file, and the output as the input.
- Chains, nested and Borromean rings, torus knots, braids, and tangles that fill a cube of up to
  4,096 points. On twenty rings or a dozen knots, `--identify` took at most twice the report's time.
