import cli
import io
import system
import ./gaps { have_same_layout }
import ./model { Model }
import ./notation
import ./report { Report }
import ./search
import ./stretch { MinRod, has_no_rod_under }

// Shortens knots and links made of rods on a cubic grid. Each loop is a line such as
// `ring at 0,0,0: x+3 y+2 x-3 y-2`.
data Options {
  file: cli.FileOrDash?,  // the model to read, or else standard input
  rounds: Size = 200,     // how many times to loosen the model and pull it tight again
  seed: Int = 1,          // another seed tries other moves
  min_rod: MinRod = 1,    // stretch the tightened model until no rod is shorter than this
  steps: Bool,            // print only the tightened steps, which can be read back in
  identify: Bool,         // print only what each loop is, and which loops hold together
}
  where not (identify and min_rod > 1), "--identify can't be used with a --min-rod above 1",
    not (identify and steps), "--identify can't be used with --steps"

Options is cli.Cli { file as "FILE" }

// Every model that's printed has had its numbers compared, whatever the options.
claim before Console.print(_) { Report.new returned _ }
claim never uses Stdout except [Console.print, cli.read, cli.report]

// The report gets the model that was read and the search's result for it. The printed model is that
// result, once stretched. The given model takes its place only if it fits the kit, and is better.
claim before Report.new(given, tightened, printed) {
  (any notation.read_model(_) returned model { model == given })
    and (any search.tighten(start, _, _) returned end { start == given and end == tightened })
    and any stretch.stretch(from, min_rod) returned stretched {
      keeps_given = has_no_rod_under(given, min_rod)
        and (given.length(), given.rod_count()) < (stretched.length(), stretched.rod_count())

      from == tightened
        and have_same_layout(tightened, stretched)
        and printed == if keeps_given { given } else { stretched }
    }
}

// The printed model is no longer than the one that came in, and has no rod under --min-rod.
claim before Report.new(given, _, printed) {
  printed.length() <= given.length()
    and any cli.read<Options> returned options { has_no_rod_under(printed, options.min_rod) }
}

// A model that fits the kit never comes back with more units, or as many in more rods.
claim before Report.new(given, _, printed) {
  every cli.read<Options> returned options {
    if has_no_rod_under(given, options.min_rod) {
      (printed.length(), printed.rod_count()) <= (given.length(), given.rod_count())
    }
  }
}

// With --identify, the numbers that are compared are those of the tightened model itself.
claim before Report.identification(_, _, _) {
  any stretch.best_for_kit(_, tightened, _) returned printed { printed == tightened }
}

// A loop that's tightened alone gets the same rounds and seed as the whole model did.
claim before Report.identification(_, rounds, seed) { search.tighten(_, rounds, seed) returned _ }

fn report_error(exit_code: u8, message: Str) -> u8 {
  io.report(exit_code, "tighten: {system.unquoted_line(message)}")
}

fn too_long(given: Model, printed: Model, min_rod: MinRod) -> Text {
  (was, now) = (given.length().text().with_commas(), printed.length().text().with_commas())
  "--min-rod {min_rod} would take {now} units, which is longer than the model that came in ({was})"
}

fn read_input(file: cli.FileOrDash?) -> List<u8> {
  reader = io.reader_or_stdin(file?.path())
  reader.read_all()
}

fn main() -> u8 {
  // A model that fits the kit is never refused.
  claim every cli.read<Options> returned options {
    every notation.read_model returned given {
      if has_no_rod_under(given, options.min_rod) { result == 0 }
    }
  }

  options = cli.read<Options>("tighten") catch e { return cli.report(e) }
  input = read_input(options.file) catch e { return report_error(2, "{e}") }
  text = input.utf8() else return report_error(1, "the input isn't UTF-8 text")
  given = notation.read_model(text) catch e { return report_error(1, "{e}") }
  tightened = search.tighten(given, options.rounds, options.seed)
  printed = stretch.best_for_kit(given, tightened, options.min_rod)
  if printed.length() > given.length() {
    return report_error(1, too_long(given, printed, options.min_rod))
  }

  report = Report(given, tightened, printed)
  if options.steps {
    for line in report.steps() { Console.print(line) }
  } else if options.identify {
    for line in report.identification(options.rounds, options.seed) { Console.print(line) }
  } else {
    report.write(options.min_rod, line => Console.print(line))
  }

  0
}
