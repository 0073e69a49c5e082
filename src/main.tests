// These tests run the real main on a simulated machine.
import server/scenarios { CommandResult, run_command, start_command, write_file }

const trefoil: Str = embed "../examples/trefoil.txt"
const two_rings: Str = embed "../examples/two-rings.txt"
const two_rings_report: Str = embed "../test/two-rings.out"
const borromean_report: Str = embed "../test/borromean-rings.out"

fn with_tool(scene: fn()) {
  scenarios.run(main, autostart: false, files: [("oblong", "x+3 y+2 x-3 y-2\n")], scene)
}

test "reads a file or standard input" with scenarios {
  with_tool(() => {
    expected = run_command("oblong")
    expect expected.exit_code == 0 and expected.stdout.contains("loop at 0,0,0: ")
    expect run_command("", input: "x+3 y+2 x-3 y-2") == expected
    expect run_command("-", input: "x+3 y+2 x-3 y-2") == expected
  })
}

test "the whole report on two linked rings" with scenarios {
  with_tool(() => {
    expect run_command("--rounds 2", input: two_rings) == CommandResult { stdout: two_rings_report }
  })
}

test "the whole report on rings that it can't decide points to --identify" with scenarios {
  rings = """
    red at 0,1,2: x+4 y+2 x-4 y-2
    green at 2,0,1: y+4 z+2 y-4 z-2
    blue at 1,2,0: z+4 x+2 z-4 x-2
    """
  with_tool(() => {
    expect run_command("--rounds 2", input: rings) == CommandResult { stdout: borromean_report }
  })
}

test "--steps prints a model that can be read back in" with scenarios {
  with_tool(() => {
    square = CommandResult { stdout: "loop at 0,0,0: x+1 y+1 x-1 y-1\n" }
    expect run_command("--steps oblong") == square
    expect run_command("--steps", input: square.stdout) == square
  })
}

test "--rounds and --seed reach the search" with scenarios {
  (rounds, seed) = each((0, 1), (1, 2), (1, 3))
  tight = search.tighten(notation.read_model(trefoil), rounds, seed)
  with_tool(() => {
    expect run_command("--steps --rounds {rounds} --seed {seed}", input: trefoil)
      == CommandResult { stdout: "{notation.write_model(tight)[0]}\n" }
  })
}

test "--identify gives a knot's verdict and polynomial" with scenarios {
  eight = "eight at 0,0,2: x+2 y+3 z+2 x-1 y-2 z-4 y+2 z+3 y-1 x+2 z-2 x-3 z+1 y-2\n"
  with_tool(() => {
    expect run_command("--identify --rounds 1", input: eight)
      == CommandResult { stdout: "eight: knotted, polynomial -1 3 -1\n" }
  })
}

test "--identify refuses a bad model, and can't go with --steps" with scenarios {
  with_tool(() => {
    expect run_command("--identify", input: "x+1 x-1") == run_command("", input: "x+1 x-1")
    expect run_command("--identify --steps", input: "x+1 y+1 x-1 y-1\n") == CommandResult {
      exit_code: 2,
      stderr: "tighten: --identify can't be used with --steps (see --help)\n",
    }
  })
}

test "a bad model exits with 1, and a bad command line with 2" with scenarios {
  with_tool(() => {
    expect run_command("", input: "x+1 x-1")
      == CommandResult { exit_code: 1, stderr: "tighten: loop touches itself at 0,0,0\n" }

    write_file("binary", [0xff])
    expect run_command("binary")
      == CommandResult { exit_code: 1, stderr: "tighten: the input isn't UTF-8 text\n" }
    expect run_command("x")
      == CommandResult { exit_code: 2, stderr: "tighten: \"x\": no such file or folder\n" }
    expect run_command("--nonsense").exit_code == 2
    expect run_command("--rounds -1 oblong").exit_code == 2
    expect run_command("--help").stdout.contains("usage")
    expect run_command("--help").stdout.contains("(200 by default)")
  })
}

test "a reader that goes away ends the tool with 141" with scenarios {
  with_tool(() => {
    process = start_command("oblong")
    process.close_output()
    expect process.wait_for_exit(1m) == 141
  })
}
