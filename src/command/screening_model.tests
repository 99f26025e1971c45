// A model of screening, picking and rounding rows. It follows README.md, and calls nothing of the
// program's.
import random
import server/scenarios { CommandResult, run_command }
import ../bottle_files { framed }
import ../main { headings, screened_headings, with_tool }
import ./model_cells { Flag, Value, printed, written }

type Decimals = Int where 0 <= it <= 4

// These are worked out by hand. near_fill isn't here, since it would round to the fill value.
table rounded(value: Value, decimals: Decimals) -> Str {
  :ordinary  | 0 => "35"
  :ordinary  | 1 => "34.7"
  :ordinary  | 2 => "34.70"
  :padded    | 0 => "-2"
  :padded    | 1 => "-1.8"
  :longitude | 0 => "-180"
  :longitude | 1 => "-180.0"
  :longitude | 2 => "-180.00"
  :longitude | 3 => "-179.999"
  _          | _ => value.printed
}

table Parameter | column: Str | unit: Str | is_exempt: Bool {
  pressure      | "CTDPRS"    | "DBAR"    | true
  bottle        | "BTLNBR"    | ""        | false
  oxygen        | "OXYGEN"    | "UMOL/KG" | false
  sensor        | "CTDOXY"    | "ML/L"    | true
  depth         | "DEPTH"     | "METERS"  | true
  reference     | "REFTMP"    | "ITS-90"  | true
}

// A sample has one of these for each parameter.
data Reading { value: Value, flag: Flag }

type Column = cruise | station | cast | sample | value(Parameter) | flag(Parameter)

fn Column.written(self) -> Text {
  match self {
    :cruise => "EXPOCODE"
    :station => "STNNBR"
    :cast => "CASTNO"
    :sample => "SAMPNO"
    :value(parameter) => parameter.column
    :flag(parameter) => "{parameter.column}_FLAG_W"
  }
}

fn Column.unit(self) -> Text {
  if self is :value(parameter) { parameter.unit } else { "" }
}

fn Column.cell(self, number: Int, sample: [Reading]) -> Text {
  match self {
    :cruise => "A"
    :station | :cast => "1"
    :sample => "{number}"
    :value(parameter) => sample[Int(parameter)].value.written
    :flag(parameter) => written(sample[Int(parameter)].flag)
  }
}

// `order` lists the file's columns. `picked` is empty if there's no --only.
data Screening {
  samples: List<[Reading; 6]>,
  order: List<Column>,
  accepted: List<Flag>,
  picked: List<Parameter>,
  decimals: Decimals?,
}

fn Screening.input(self) -> Text {
  var lines = List<Text>()
  lines.push(@order.map(column => column.written()).join(","))
  lines.push(@order.map(column => column.unit()).join(","))
  for at, sample in @samples {
    lines.push(@order.map(column => column.cell(at, sample)).join(","))
  }

  framed(lines.join("\n"), stamp: "BOTTLE")
}

fn Screening.value(self, sample: [Reading], parameter: Parameter) -> Text {
  if @order.has(:value(parameter)) { sample[Int(parameter)].value.printed } else { "" }
}

fn Screening.rounded(self, sample: [Reading], parameter: Parameter) -> Text {
  decimals = @decimals else return @value(sample, parameter)
  rounded(sample[Int(parameter)].value, decimals)
}

fn Screening.has_flag(self, parameter: Parameter) -> Bool { @order.has(:flag(parameter)) }

fn Screening.flag(self, sample: [Reading], parameter: Parameter) -> Text {
  if @has_flag(parameter) { printed(sample[Int(parameter)].flag) } else { "" }
}

fn Screening.verdict(self, sample: [Reading], parameter: Parameter) -> Text {
  flag = sample[Int(parameter)].flag
  if @value(sample, parameter) == "" { return "missing" }
  if @has_flag(parameter) and (flag == 0 or not @accepted.has(flag)) { return "flag" }

  is_trouble = ["3", "4", "6", "7", "8", "9"].has(@flag(sample, :bottle))
  if is_trouble and not parameter.is_exempt { return "bottle" }
  if parameter != :pressure and @verdict(sample, :pressure) != "kept" { return "pressure" }
  "kept"
}

// The parameters that have rows, in the file's order. BTLNBR only has them if it has a flag.
fn Screening.parameters(self) -> List<Parameter> {
  @order
    .filter_map(column => if column is :value(parameter) { parameter } else { none })
    .filter(parameter => parameter != :bottle or @has_flag(:bottle))
}

// Returns what's printed with no --screen, with it, and with --left-out too.
fn Screening.results(self) -> [CommandResult; 3] {
  var all = headings, kept = "{screened_headings}\n", left_out = "{screened_headings},reason\n"
  var verdicts = List<Text>()
  for at, sample in @samples {
    ending =
      "{@rounded(sample, :pressure)},DBAR," + "{@flag(sample, :pressure)},{@flag(sample, :bottle)}"
    for parameter in @parameters() {
      if not @picked.is_empty() and not @picked.has(parameter) { continue }
      row = "A,1,1,{at},,,,,,{@value(sample, :bottle)},{parameter.column},"
        + "{@rounded(sample, parameter)},{parameter.unit},{@flag(sample, parameter)}"
      verdict = @verdict(sample, parameter)
      all += "{row}\n"
      if verdict == "kept" {
        kept += "{row},{ending}\n"
      } else {
        left_out += "{row},{ending},{verdict}\n"
      }

      verdicts.push(verdict)
    }
  }

  tallies = ["missing", "flag", "bottle", "pressure"].map(
    word => "{word} {verdicts.count(each => each == word)}"
  )
  stderr = "tidy-bottles: kept {verdicts.count(each => each == "kept")} of {verdicts.size} rows; "
    + "{tallies.join(", ")}\n"
  [
    CommandResult { stdout: all },
    CommandResult { stdout: kept, stderr },
    CommandResult { stdout: left_out, stderr },
  ]
}

test "screening matches a simple model, whatever the columns and the options" (
  samples: List<[Reading; 6]>,
  flags: List<Flag>,
  picked: List<Parameter>,
  decimals: Decimals,
  seed: u32,
) with scenarios {
  // Each column that a file may lack is in three out of four, and a flag needs its column.
  var generator = random.new(seed), order: List<Column> = [:cruise, :station, :cast, :sample]
  for parameter in Parameter.all {
    if parameter != :pressure and generator.below(4) == 0 { continue }
    order.push(:value(parameter))
    if generator.below(4) > 0 { order.push(:flag(parameter)) }
  }

  generator.shuffle(edit order)
  var model = Screening {
    samples,
    order,
    accepted: if flags.is_empty() { [2, 6] } else { flags },
    picked: [],
    decimals: none,
  }

  model.picked = picked.filter(parameter => model.parameters().has(parameter))

  names = model.picked.map(parameter => parameter.column.lower_ascii()).join(",")
  only = if names == "" { "" } else { "--only {names}" }
  accept = if flags.is_empty() { "" } else { "--flags {flags.map(flag => "{flag}").join(",")}" }
  input = model.input()
  with_tool(() => {
    for options in [only, "{only} --decimals {decimals}"] {
      model.decimals = if options == only { none } else { decimals }
      expected = model.results()
      expect run_command("{options} -", input: input) == expected[0]
      expect run_command("--screen {accept} {options} -", input: input) == expected[1]
      expect run_command("{options} --left-out {accept} --screen -", input: input) == expected[2]
    }
  })
}
