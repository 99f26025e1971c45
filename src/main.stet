import cli
import io
import system
import ./cells
import ./counts { Counts }
import ./exchange
import ./layout
import ./rounding { Places }
import ./screen { Screen }
import ./tidy
import ./view { View }

type NameList = Text where cells.split(it).all(name => name != ""), "has an empty name"

type FlagList = Text
  where cells.split(it).all(flag => flag.size == 1 and flag[0].is_digit()),
    "each flag has to be one digit"

type Digit = Text where it.size == 1 and it[0].is_digit(), "has to be one digit"

// Prints a WHP-Exchange bottle file as a CSV table with one row for each measurement.
data Options {
  file: cli.FileOrDash,  // the bottle file, or - for standard input
  screen: Bool,          // print just the rows that pass, each with its pressure
  flags: FlagList?,      // with --screen, accept these flags in place of 2,6
  left_out: Bool,        // with --screen, print the rows that fail, each with its reason
  only: NameList?,       // print just these parameters, as in OXYGEN,NITRAT
  decimals: Digit?,      // round values and pressures to N decimals, from 0 to 9
}
  where screen or flags is none, "--flags needs --screen",
    screen or not left_out, "--left-out needs --screen"

Options is cli.Cli {
  file as "FILE", flags as "--flags DIGITS", only as "--only NAMES", decimals as "--decimals N"
}

fn Options.view(self) -> View {
  claim (result.only is none) == (@only is none) and (result.screen is not none) == @screen
  claim result.shows_left_out() == @left_out
  claim if @decimals is some(digit) {
    result.decimals is some(places) and places == digit_of(digit[0])
  } else {
    result.decimals is none
  }

  only = @only.map(list => Set.of(cells.split(list).map(name => name.upper_ascii())))
  decimals = @decimals.map(digit => Places(digit[0] - '0'))
  if not @screen { return View { only, decimals } }

  flags = Set.of(cells.split(@flags else "2,6"))
  View { only, screen: Screen { flags, left_out: @left_out }, decimals }
}

// cli lets a Bool be repeated even with `reject_repeats`, and its help offers to repeat a List.
fn repeated_switch() -> Text? {
  args = Env.args()
  options = args[..args.find_where(arg => arg == "--") else args.size]
  for name in ["--screen", "--left-out"] {
    if options.count(arg => arg == name) > 1 { return name }
  }

  none
}

// Prints the message on standard error, with any control characters escaped, and returns the code.
fn report(exit_code: u8, message: Str) -> u8 {
  io.report(exit_code, "tidy-bottles: {system.unquoted_line(message)}")
}

fn print_table(view: View, file: exchange.BottleFile) fails io.Error {
  proved require not view.lacks_pressure(file.columns.names)
  claim if succeeds {
    io.printed() == tidy.table_for(
      view,
      file.columns.names,
      file.units,
      file.samples.all.map(sample => sample.cells),
    )
  }

  // This flushes what was printed, and fails if any of it was lost.
  io.with_stdout(_ => tidy.print(view, file))
}

fn main() -> u8 {
  // No part of the table is printed until the whole file has been accepted.
  claim before io.with_stdout(_) { exchange.read returned _ }
  claim never uses Stdout except [print_table, cli.read, cli.report]
  claim if exchange.read failed _ { result == 1 and io.printed() == "" }

  // The reader is given all that was read, and a file that it accepts is never reported as
  // rejected, unless it lacks something that the options ask for.
  claim before exchange.read(bytes) {
    last io.Reader.read_all(_, _) returned whole and whole == bytes
  }

  claim every io.Reader.read_all(_, _) returned bytes {
    every cli.read<Options> returned asked {
      if exchange.read returned _ {
        if asked.view().lacks_pressure(layout.names_of(bytes)) {
          result == 1 and io.printed() == ""
        } else if not asked.view().knows_parameters(layout.names_of(bytes)) {
          result == 2 and io.printed() == ""
        } else {
          result == 0 or result == 3
        }
      }
    }
  }

  // It never gives up for a reason of its own. Only a wrong command line, --help or a failed read
  // keeps the input from the reader, and only lost output exits with 3.
  claim cli.read failed _
    or repeated_switch returned some(_)
    or io.reader_or_stdin failed _
    or io.Reader.read_all failed _
    or exchange.read called
  claim if exchange.read returned _ { (result == 3) == (io.with_stdout failed _) }

  // On success, all that was printed is the table for the bytes that were read.
  claim every io.Reader.read_all(_, _) returned bytes {
    if result == 0 {
      layout.is_well_formed(bytes) and every cli.read<Options> returned asked {
        io.printed() == tidy.table_for(
          asked.view(),
          layout.names_of(bytes),
          layout.units_of(bytes),
          layout.rows_of(bytes),
        )
      }
    }
  }

  // Counts are only given once the table has been written, and are for the same bytes and options.
  claim before Counts.message(given) {
    io.with_stdout returned _
      and last io.Reader.read_all(_, _) returned bytes
      and last cli.read<Options> returned asked
      and given.are_for(asked.view(), layout.names_of(bytes), layout.rows_of(bytes))
  }

  options = cli.read<Options>("tidy-bottles", reject_repeats: true) catch e { return cli.report(e) }
  if repeated_switch() is some(name) { return report(2, "{name} was given twice (see --help)") }

  input = io.reader_or_stdin(options.file.path()).read_all() catch e { return report(2, "{e}") }
  file = exchange.read(input) catch rejection {
    return report(1, "{options.file.text()}: {rejection.message()}")
  }

  view = options.view()
  view.check(file.columns) catch mismatch {
    exit_code: u8 = if mismatch is :no_pressure { 1 } else { 2 }
    return report(exit_code, "{options.file.text()}: {mismatch.message()}")
  }

  prove file.samples.all.map(sample => sample.cells) == layout.rows_of(input)
  print_table(view, file) catch e { return report(3, "the table is incomplete: {e}") }
  if view.screen is none { return 0 }

  report(0, Counts.of(view, file).message())
}
