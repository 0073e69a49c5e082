// These tests run the real main on a simulated machine.
import server/scenarios { CommandResult, run_command, start_command, write_file }
import ./braids { Braid, BraidUpTo, closure }
import ./samples {
  SmallMinRod, fitting_trefoil, four_held_whole, loose_trefoil, rings_with_spare,
  three_beside_trefoil, two_rings,
}

const borromean_rings: Str = embed "../examples/borromean-rings.txt"
const two_rings_report: Str = embed "../test/two-rings.out"
const stretched_report: Str = embed "../test/two-rings-stretched.out"
const three_rings_report: Str = embed "../test/three-rings-stretched.out"
const eight_report: Str = embed "../test/eight-stretched.out"
const trefoil_and_oblong_report: Str = embed "../test/trefoil-and-oblong.out"
const borromean_report: Str = embed "../test/borromean-rings.out"

fn with_tool(scene: fn()) {
  scenarios.run(main, autostart: false, files: [("oblong", "x+3 y+2 x-3 y-2\n")], scene)
}

test "reads a file or standard input" with scenarios {
  with_tool(() => {
    expected = run_command("oblong")
    expect expected.exit_code == 0 and expected.stdout.contains("loop at 0,0,0: ")
    expect run_command("", input: "x+3 y+2 x-3 y-2") == expected
    expect run_command("-", input: "x+3 y+2 x-3 y-2") == expected
  })
}

test "the whole report on two linked rings" with scenarios {
  with_tool(() => {
    expect run_command("--rounds 2", input: two_rings) == CommandResult { stdout: two_rings_report }
  })
}

test "the whole report on rings that it can't decide points to --identify" with scenarios {
  rings = """
    red at 0,1,2: x+4 y+2 x-4 y-2
    green at 2,0,1: y+4 z+2 y-4 z-2
    blue at 1,2,0: z+4 x+2 z-4 x-2
    """
  with_tool(() => {
    expect run_command("--rounds 2", input: rings) == CommandResult { stdout: borromean_report }
  })
}

test "--steps prints a model that can be read back in" with scenarios {
  with_tool(() => {
    square = CommandResult { stdout: "loop at 0,0,0: x+1 y+1 x-1 y-1\n" }
    expect run_command("--steps oblong") == square
    expect run_command("--steps", input: square.stdout) == square
  })
}

test "--steps prints a model that can't be improved where it stood, in plain form" with scenarios {
  with_tool(() => {
    write_file(
      "rings.txt",
      """
        # Already as short as can be.
        a|b at 5, 5, 5:
          X+1 x+1 y+2  # half of it
          x-2 y-2

        blue at 6,6,4: z+2 y+2 z-2 y-2
        """,
    )
    stdout = "a|b at 5,5,5: x+2 y+2 x-2 y-2\nblue at 6,6,4: z+2 y+2 z-2 y-2\n"
    expect run_command("--steps rings.txt") == CommandResult { stdout }
  })
}

test "--rounds and --seed reach the search" with scenarios {
  (rounds, seed) = each((0, 1), (1, 2), (1, 3))
  tightened = search.tighten(notation.read_model(loose_trefoil), rounds, seed)
  with_tool(() => {
    expect run_command("--steps --rounds {rounds} --seed {seed}", input: loose_trefoil)
      == CommandResult { stdout: "{notation.write_model(tightened)[0]}\n" }
  })
}

test "--identify gives a knot's verdict and polynomial" with scenarios {
  eight = "eight at 0,0,2: x+2 y+3 z+2 x-1 y-2 z-4 y+2 z+3 y-1 x+2 z-2 x-3 z+1 y-2\n"
  with_tool(() => {
    expect run_command("--identify --rounds 1", input: eight)
      == CommandResult { stdout: "eight: knotted, polynomial -1 3 -1\n" }
  })
}

fn unknotted_lines(names: Str) -> Text {
  names.words().map(name => "{name}: unknotted, polynomial 1\n").join("")
}

test "--identify shows the groups that only a link's polynomial holds" with scenarios {
  trefoil = "trefoil: knotted, polynomial 1 -1 1\n"
  with_tool(() => {
    expect run_command("--identify --rounds 0", input: three_beside_trefoil)
      == CommandResult { stdout: "{unknotted_lines("a b c")}{trefoil}undecided: a b c | trefoil\n" }
    expect run_command("--identify --rounds 0", input: four_held_whole)
      == CommandResult { stdout: "{unknotted_lines("a b c d")}held together: a b c d\n" }
  })
}

test "--identify leaves undecided nine loops that only their colorings hold" with scenarios {
  input = """
    r1 at -9,0,2: x+18 z-2 x-18 z+2
    r2 at -8,-1,-2: x+16 z+3 y+2 z-3 x-16 z+3 y-2 z-3
    r3 at -7,-2,-4: x+14 z+3 y+4 z-3 x-14 z+3 y-4 z-3
    r4 at -6,-3,-6: x+12 z+3 y+6 z-3 x-12 z+3 y-6 z-3
    r5 at -5,-4,-8: x+10 z+3 y+8 z-3 x-10 z+3 y-8 z-3
    r6 at -4,-5,-10: x+8 z+3 y+10 z-3 x-8 z+3 y-10 z-3
    r7 at -3,-6,-12: x+6 z+3 y+12 z-3 x-6 z+3 y-12 z-3
    r8 at -2,-7,-14: x+4 z+3 y+14 z-3 x-4 z+3 y-14 z-3
    r9 at 0,-9,-13: y+18 z-3 y-18 z+3
    """
  names = "r1 r2 r3 r4 r5 r6 r7 r8 r9"
  stdout = "{unknotted_lines(names)}undecided: {names.replace(" ", " | ")}\n"
  with_tool(() => {
    expect run_command("--identify --rounds 0", input) == CommandResult { stdout }
  })
}

test "--identify refuses a bad model, and can't go with --steps" with scenarios {
  with_tool(() => {
    expect run_command("--identify", input: "x+1 x-1") == run_command("", input: "x+1 x-1")
    expect run_command("--identify --steps", input: "x+1 y+1 x-1 y-1\n") == CommandResult {
      exit_code: 2,
      stderr: "tighten: --identify can't be used with --steps (see --help)\n",
    }
  })
}

test "--min-rod stretches the tightened model" with scenarios {
  (options, input, stdout) = each(
    ("--min-rod 100", "x+150 y+120 x-150 y-120", "loop at 0,0,0: x+100 y+100 x-100 y-100\n"),
    (
      "--min-rod 2",
      loose_trefoil,
      "trefoil at 0,0,3: x+3 z-2 y+4 z+3 y-3 x-2 z-4 x+3 y+2 z+3 x-4 y-3\n",
    ),
  )

  with_tool(() => {
    expect run_command("--steps {options}", input) == CommandResult { stdout }
  })
}

test "--min-rod moves the planes of all the loops together" with scenarios {
  input = rings_with_spare
  stdout = """
    red at 0,0,1: x+5 y+4 x-5 y-4
    blue at 1,1,0: z+4 y+4 z-4 y-4
    spare at 1,6,4: x+4 z+4 x-4 z-4

    """
  with_tool(() => {
    expect run_command("--steps --min-rod 4 --rounds 20 --seed 3", input)
      == CommandResult { stdout }
  })
}

test "--min-rod leaves a result whose rods are long enough as it is" with scenarios {
  stdout = """
    red at 0,1,2: x+4 y+2 x-4 y-2
    green at 2,0,1: y+4 z+2 y-4 z-2
    blue at 1,2,0: z+4 x+2 z-4 x-2

    """
  with_tool(() => {
    expect run_command("--steps --min-rod 2", input: borromean_rings) == CommandResult { stdout }
  })
}

test "the whole report describes the stretched model" with scenarios {
  with_tool(() => {
    expect run_command("--min-rod 3", input: two_rings)
      == CommandResult { stdout: stretched_report }
  })
}

test "a square that's stretched into an oblong is still called unknotted" with scenarios {
  input = rings_with_spare
  with_tool(() => {
    expect run_command("--min-rod 2", input) == CommandResult { stdout: three_rings_report }
    expect run_command("--rounds 20 --seed 3", input).stdout.contains("red is unknotted")
    report = run_command("--min-rod 4 --rounds 20 --seed 3", input).stdout
    expect report.contains("red is unknotted") and report.contains("blue is unknotted")
  })
}

const loose_eight = "eight at 0,0,4: x+4 y+6 z+4 x-2 y-4 z-8 y+4 z+6 y-2 x+4 z-4 x-6 z+2 y-4"

test "a report with --min-rod says to leave it out for --identify" with scenarios {
  with_tool(() => {
    expect run_command("--min-rod 2 --rounds 20", input: loose_eight)
      == CommandResult { stdout: eight_report }
  })
}

test "a command that follows the report's advice works" (min_rod: SmallMinRod<1, 3>?, seed: u32)
    with scenarios {
  var options: List<Text> = ["--rounds 0", "--seed {seed}"]
  if min_rod is some(length) { options.push("--min-rod {length}") }

  input = fitting_model(braids.figure_eight, 3)
  with_tool(() => {
    report = run_command(options.join(" "), input).stdout
    advice = report.lines().first_where(line => line.contains("For stronger tests"))
      else panic("no number in the report decides a figure eight")
    (to_add, to_drop) = advice.trim_suffix(".").cut_text(" without ")
    kept = options.filter(option => not (to_drop is some(name) and option.starts_with(name)))
    added = to_add.words().filter(word => word.starts_with("--"))
    outcome = run_command("{kept.join(" ")} {added.join(" ")}", input)
    expect outcome.exit_code == 0 and outcome.stdout.contains("loop1: knotted")

    // Nothing is dropped needlessly.
    expect (to_drop is none)
      == (run_command("{options.join(" ")} --identify", input).exit_code == 0)
  })
}

test "a stretched model may be as long as the one that came in, but no longer" with scenarios {
  mode = each("", "--steps")
  with_tool(() => {
    as_long = run_command("{mode} --min-rod 3", input: "x+5 y+1 x-5 y-1")
    expect as_long.exit_code == 0 and as_long.stdout.contains("loop at 0,0,0: x+3 y+3 x-3 y-3\n")
    expect run_command("{mode} --min-rod 3", input: "x+4 y+1 x-4 y-1") == CommandResult {
      exit_code: 1,
      stderr: "tighten: --min-rod 3 would take 12 units, which is longer than the model that came in (10)\n",
    }
  })
}

test "a model that fits the kit is printed where it stood, if stretching does worse"
    with scenarios {
  (options, start, steps) = each(
    ("", "0,0,1", fitting_trefoil),
    ("--seed 7", "10,-5,8", fitting_trefoil.replace("z+2", "z+1 z+1")),
  )

  with_tool(() => {
    expect run_command("--steps --min-rod 2 {options}", input: "trefoil at {start}: {steps}")
      == CommandResult { stdout: "trefoil at {start}: {fitting_trefoil}\n" }
  })
}

test "the report describes the given model when that's the one printed" with scenarios {
  with_tool(() => {
    report = run_command("--min-rod 2 --rounds 20", input: fitting_trefoil).stdout
    expect report.contains("After:  32 units, 13 rods")
    expect report.contains("loop at 0,0,0: {fitting_trefoil}\n")
  })
}

test "the whole report on a given model that's printed draws on the tightened one" with scenarios {
  input = "trefoil at 0,0,1: {fitting_trefoil}\noblong at 0,0,9: x+3 y+2 x-3 y-2\n"
  with_tool(() => {
    expect run_command("--min-rod 2 --rounds 20", input)
      == CommandResult { stdout: trefoil_and_oblong_report }
  })
}

test "a loop that became a square is unknotted when the given model is printed" with scenarios {
  oblong = "oblong at 0,0,9: x+3 y+2 x-3 y-2\n"
  input = "{fitting_trefoil}\n{oblong}square at 0,0,12: x+2 y+2 x-2 y-2"
  with_tool(() => {
    report = run_command("--min-rod 2 --rounds 20", input).stdout
    expect report.contains(oblong)
    expect report.contains("oblong is unknotted: it was a simple square in the tightened model.")
    expect report.contains("square is unknotted: it has been reduced to a simple square.")
  })
}

// A braid's loops, with no rod under `min_rod`, and a ring that lies across their planes.
fn fitting_model(braid: Braid, min_rod: MinRod) -> Text {
  loops = notation.write_model(stretch.stretch(closure(braid), min_rod)).join("\n")
  "{loops}\nspare at 0,-9,0: x+9 z+7 x-9 z-7"
}

fn squares_in(steps: Str) -> List<Text> {
  notation.read_model(steps).loops.filter(ring => ring.is_simple_square()).map(ring => ring.name)
}

fn called_unknotted(report: Str) -> Set<Text> {
  lines = report.lines().filter(line => line.contains(" is unknotted: "))
  Set.of(lines.map(line => "{line.trim().cut(' ').0}"))
}

test "--min-rod calls unknotted the loops that are without it, and those that it prints as squares" (
  braid: BraidUpTo<5>,
  min_rod: SmallMinRod<2, 4>,
  seed: u32,
) with scenarios {
  input = fitting_model(braid, min_rod)
  options = "--rounds 0 --seed {seed}"
  with_tool(() => {
    without = called_unknotted(run_command(options, input).stdout)
    squares = squares_in(run_command("{options} --min-rod {min_rod} --steps", input).stdout)
    expect called_unknotted(run_command("{options} --min-rod {min_rod}", input).stdout)
      == without.union(Set.of(squares))
  })
}

test "a model with a short rod is still refused if stretching makes it longer" with scenarios {
  with_tool(() => {
    refusal = run_command("--steps --min-rod 3", input: "trefoil at 0,0,1: {fitting_trefoil}")
    expect refusal.exit_code == 1 and refusal.stdout == "" and refusal.stderr.contains("--min-rod")
  })
}

test "--min-rod 1 changes nothing" with scenarios {
  mode = each("", "--steps", "--identify")
  with_tool(() => {
    expect run_command("{mode} --rounds 1 --min-rod 1", input: loose_trefoil)
      == run_command("{mode} --rounds 1", input: loose_trefoil)
  })
}

test "--min-rod has to be a whole number from 1 to 100" with scenarios {
  value = each("0", "101", "-1", "2.5", "two", "99999999999999999999", "")
  with_tool(() => {
    refusal = run_command("--min-rod {value}", input: two_rings)
    expect refusal.exit_code == 2 and refusal.stdout == "" and refusal.stderr.contains("--min-rod")
  })
}

test "--identify can't go with a --min-rod above 1" with scenarios {
  with_tool(() => {
    expect run_command("--identify --min-rod 2 {each("", "--steps")}", input: two_rings)
      == CommandResult {
        exit_code: 2,
        stderr: "tighten: --identify can't be used with a --min-rod above 1 (see --help)\n",
      }
  })
}

test "a bad model exits with 1, and a bad command line with 2" with scenarios {
  with_tool(() => {
    expect run_command("", input: "x+1 x-1")
      == CommandResult { exit_code: 1, stderr: "tighten: loop touches itself at 0,0,0\n" }

    write_file("binary", [0xff])
    expect run_command("binary")
      == CommandResult { exit_code: 1, stderr: "tighten: the input isn't UTF-8 text\n" }
    expect run_command("x")
      == CommandResult { exit_code: 2, stderr: "tighten: \"x\": no such file or folder\n" }
    expect run_command("missing.txt") == CommandResult {
      exit_code: 2,
      stderr: "tighten: \"missing.txt\": no such file or folder\n",
    }

    expect run_command("--nonsense").exit_code == 2
    expect run_command("--rounds -1 oblong").exit_code == 2
    expect run_command("--help").stdout.contains("usage")
    expect run_command("--help").stdout.contains("(200 by default)")
  })
}

test "a refusal says where two loops touch, or which loop doesn't close" with scenarios {
  red = "red: x+2 y+2 x-2 y-2\n"
  with_tool(() => {
    expect run_command("", input: "{red}blue at 1,0,-1: z+2 y+1 z-2 y-1\n")
      == CommandResult { exit_code: 1, stderr: "tighten: red touches blue at 1,0,0\n" }
    expect run_command("--steps", input: "{red}blue at 0,0,5: x+3 y+2\n  x-3 y-1\n")
      == CommandResult {
        exit_code: 1,
        stderr: "tighten: line 2: blue doesn't close: it starts at 0,0,5 and ends at 0,1,5\n",
      }
  })
}

test "a loop can't be named |, whatever the options" with scenarios {
  options = each("", "--identify", "--steps", "--min-rod 2")
  with_tool(() => {
    expect run_command(options, input: "red: x+6 y+4 x-6 y-4\n| at 3,2,-2: z+4 y+5 z-4 y-5\n")
      == CommandResult {
        exit_code: 1,
        stderr: "tighten: line 2: a loop can't be named |, which --identify prints between groups\n",
      }
  })
}

test "a reader that goes away ends the tool with 141" with scenarios {
  with_tool(() => {
    process = start_command("oblong")
    process.close_output()
    expect process.wait_for_exit(1m) == 141
  })
}
