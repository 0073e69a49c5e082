# Reviews

## 2027-01-08, at 308290c
No bug found.

### For the owner to decide
README.md or NOTES.md names each of these gaps. All were seen in the built program.

1. **Should `--min-rod` refuse a model that would grow?** It does, since the printed model may never
   be longer than the one that came in. So the ticket's own case, a tight trefoil of 24 units, exits 1
   with `--min-rod 2`, and doesn't give the 36-unit model. examples/trefoil.txt is refused with 4.

   It can also refuse a model that already fits the kit, including its own output (3 of 400 random
   models). This one was printed with `--min-rod 2`. Given back with the same option, it gets "would
   take 110 units, which is longer than the model that came in (98)":

       r0 at 0,3,4: y+3 x+4 y-5 x-3 z-2 y+3 z+4 x+4 z-6 x-3 z+5 x+2 y-4 z-4 y+7
         x-2 z+4 y-2 z-3 x+4 y-4 x-4 z-2 y+2 x+3 z+2 x-3 z+2 x-2

2. **Should stretching take away "unknotted"?** Add `spare at 0,20,0: x+9 z+7 x-9 z-7` to
   examples/two-rings.txt, and red is unknotted. With `--min-rod 2`, its square is stretched to 3 by 2,
   and the report says "red is undecided: it didn't become a square". It then advises `--identify`,
   which exits 2 if it's added to the same command. About one in six of the random reports below lost
   a verdict this way.

3. **May `--identify` say less than a report with `--min-rod`?** NOTES.md says that it could, and it
   does. With `--rounds 0 --min-rod 3`, r0 is unknotted, and with `--rounds 0 --identify` it's
   undecided. Neither is false, and with the default rounds `--identify` calls it unknotted too.

       r0 at 8,40,32: x+16 y-32 z-24 x-8 y+16 z+32 x+24 y+8 z-40 x-40 y-16 z+24
         x+32 y-16 z-8 x-24 y+40 z+16
       r1 at -1,15,11: x+2 y+2 x-2 y-2
       r2 at -1,15,20: x+2 y+2 x-2 y-2

4. **Does the time for huge polynomials matter?** README.md gives 15 seconds at 2,000 crossings, but
   it depends on the knot. The (44, 45) torus knot, with 1,979 crossings, took 0.7 s with
   `--rounds 0 --identify`. A Turk's head of 27 strands and 28 turns, with 1,991 crossings and 2,629
   rods, took 93 s. That's far beyond a classroom model.

A heading that lacks its `at` can still turn a link into two free loops without warning. The owner
has settled that, and README.md warns of it.

### What was tried
- 3,000 random models of one to six loops, with N from 1 to 100, against a separate calculation from
  a slanted view. It compared linking numbers, colorings, polynomials, verdicts, parts, groups,
  stretching, refusals and which strand the diagram puts on top. All agreed, as did the 16 given cases.
- About 50 odd inputs: empty and unfinished models, the same loop twice, joined files, comments and
  names that look like headings, invisible and control characters, and numbers at the limits.
- Wrong and clashing options, a link, a pipe and a folder as the file, and the output as the input.
- Chains, nested and Borromean rings, torus knots, braids, and tangles that fill a cube of up to
  4,096 points. On twenty rings or a dozen knots, `--identify` took at most twice the report's time.

## 2027-01-08, at 09c7ba2
No bug found. This review looked where the one above didn't, and that one's questions still stand.

### For the owner to decide
Each follows from a rule in README.md or NOTES.md, and was seen in the built program.

1. **May `--identify` miss a link that the ordinary report shows?** For these four loops, the report
   says "Some or all of the loops are linked", as they have 9 colorings and not 81, and then "For
   stronger tests, use --identify". That prints `undecided: r0 | r1 | r2 | r3`. It only counts
   colorings for pairs, and this link's polynomial is 0, as a separate calculation confirmed. It's a
   four-loop relative of the Borromean rings, and those with five and six loops did the same.

       r0 at 0,3,3: x+4 z+2 x-4 z-2
       r1 at 1,2,0: x+2 z+4 y+2 z-4 x-2 z+4 y-2 z-4
       r2 at 2,0,1: y+6 z+2 y-2 z-1 y-2 z+1 y-2 z-2
       r3 at 0,1,2: x+4 y+4 x-4 y-4

2. **May the shorter model need more connectors than the teacher's own?** This one goes from 120
   units to 78, but from 28 rods and connectors to 31. The report's first two lines do show that.

       r0 at 0,0,0: x+4 y+6 z+4 x-2 y-4 z-8 y+4 z+6 y-2 x+4 z-4 x-6 z+2 y-4
       r1 at 1,1,1: x+4 y+6 z+4 x-2 y-4 z-8 y+4 z+6 y-2 x+4 z-4 x-6 z+2 y-4

3. **Should separate knots stretch each other?** With `--min-rod 2`, examples/trefoil.txt takes 36
   units, for each of 40 seeds. Four copies in one file, starting 30 apart along x, take 40 each.
   That's the ticket's rule, since they share planes, but a run for each knot would save material.

### What was tried
- The printed report, on 1,500 random models and again on their results, some at the coordinate
  limits. A separate reader checked the totals, parts list and building instructions against the
  steps. It followed each loop around the diagram, and checked every start label, and every
  crossing's number, sign and rods against the table. All agreed, as did one with 1,182 crossings.
- How well it tightens. All of 300 tangled unknots became squares, and 30 trefoils in one file all
  reached 24 units. On 60 models, more rounds never gave a longer result, even with `--min-rod 3`.
- Times on about 50 shapes, such as spirals, key rings, chain mail, plaits, Borromean rings inside
  each other, a dozen parallel knots and 5,000 separate loops. `--identify` took about as long as
  tightening. The slowest was 200 concentric squares in one plane, at 65 to 83 s, though they're only
  800 units when tight. A hundred took 7 s, and no classroom has that many.
- The three examples cut short at every byte, input that arrives in pieces, UTF-16, odd file names,
  wide characters in names, extreme seeds, a full disk, and closed input and output.
