// These tests run the real main on a simulated machine.
import random
import server/scenarios { CommandResult, run_command }
import ./bottle_files { file_of, ph_file }

const good = file_of("PH_FLAG_W,PH", ",TOTAL", ["2,7.90", "9,-999.00"])
const repeated = ph_file("A,1,1,1,7.90,2\nA,1,1,2,7.91,2\nA,1,1,1,7.92,3")

const headings = "cruise,station,cast,sample,section,date,time,latitude,longitude,bottle,"
  + "parameter,value,unit,flag\n"

fn with_tool(scene: fn()) {
  scenarios.run(main, autostart: false, files: [("good", good), ("repeated", repeated)], scene)
}

test "a file or standard input becomes a table" with scenarios {
  stdout = "{headings}A,1,1,1,,,,,,,PH,7.90,TOTAL,2\nA,1,1,2,,,,,,,PH,,TOTAL,9\n"
  with_tool(() => {
    expect run_command("good") == CommandResult { stdout }
    expect run_command("-", input: good) == CommandResult { stdout }
  })
}

test "a duplicate is rejected with both lines, and no table" with scenarios {
  stderr = "tidy-bottles: repeated: line 6: duplicate sample on lines 4 and 6: "
    + "cruise A, station 1, cast 1, sample 1\n"
  with_tool(() => {
    expect run_command("repeated") == CommandResult { exit_code: 1, stderr }
  })
}

test "a sample below END_DATA gives no table, until it's set aside" with scenarios {
  stderr = "tidy-bottles: -: line 8: this looks like a sample after END_DATA, "
    + "so move it above END_DATA, or set it aside with a leading #\n"
  with_tool(() => {
    expect run_command("-", input: "{good}Added later:\nA,1,1,3,2,7.91\n")
      == CommandResult { exit_code: 1, stderr }
    expect run_command("-", input: "{good}Added later:\n#A,1,1,3,2,7.91\n") == run_command("good")
  })
}

fn expect_rejection(input: Str, message: Str) {
  for options in ["", "--screen", "--screen --left-out --flags 4", "--only OXYGEN --decimals 1"] {
    expect run_command("{options} -", input: input)
      == CommandResult { exit_code: 1, stderr: "tidy-bottles: -: {message}\n" }
  }
}

const cruise_a = file_of("OXYGEN", "UMOL/KG", ["271.3"])
const cruise_b = file_of("CTDPRS,OXYGEN", "DBAR,UMOL/KG", ["5.1,250.2"], cast: "B,1,1")

test "a joined cruise that a spreadsheet saved gives no table" with scenarios {
  with_semicolons = cruise_b.replace("END_DATA", "END_DATA,,,,,").replace(",", ";")
  in_utf16 = cruise_b.char_list().map(char => "{char}\u{0}").join("")
  quoted = """
    "BOTTLE","20270106ABC"
    "expocode","Stnnbr","CASTNO","SAMPNO","CTDPRS","OXYGEN"
    "","","","","DBAR","UMOL/KG"
    "B","1","1","1","5.1","250.2"
    "END_DATA"

    """
  message = "line 7: another bottle file begins after END_DATA, so read each one by itself, "
    + "or if this is a note, set it aside with a leading #"
  input = cruise_a + each(with_semicolons, quoted, in_utf16)
  with_tool(() => expect_rejection(input, message))
}

test "a cruise with CR line ends gives no table when it's joined to another" with scenarios {
  with_returns = cruise_b.replace("\n", "\r")
  message = "a carriage return has text on both sides, but LF or CR LF is needed to end a line"
  with_tool(() => {
    expect_rejection(with_returns + cruise_a, "line 1: {message}")
    expect_rejection("{cruise_a}# See the report{with_returns}", "line 6: {message}")
  })
}

test "a misnamed flag column gives no table" with scenarios {
  name = each("OXYGEN_FLAG", "OXYGEN_FLAG_W\u{200b}")
  input = file_of("CTDPRS,OXYGEN,{name}", "DBAR,UMOL/KG,", ["5.1,271.3,4"])
  message = "line 2: column 7, {name}, looks like a flag, "
    + "but a flag column's name ends in _FLAG_W, with not even an invisible character after it"
  with_tool(() => expect_rejection(input, message))
}

test "a unit under a flag column gives no table" with scenarios {
  input = file_of("OXYGEN,OXYGEN_FLAG_W", ",UMOL/KG", ["271.3,2"])
  message = "line 3: a flag has no unit, but UMOL/KG is under OXYGEN_FLAG_W"
  with_tool(() => expect_rejection(input, message))
}

test "notes, line ends and names that only resemble faults give the table" with scenarios {
  names = "DINOFLAG,DINOFLAG_FLAG_W,HET_FLAGELLATES,OXYGEN_QC"
  input = file_of(names, "/L,  ,/ML,", ["40,2,900,4"]).replace("\n", "\r\r\n")
    + "# Keyed by EXPOCODE, STNNBR, CASTNO and SAMPNO\n"
    + "STNNBR and CASTNO were corrected\n\u{0}\u{0}\u{0}"
  stdout = headings + """
    A,1,1,1,,,,,,,DINOFLAG,40,/L,2
    A,1,1,1,,,,,,,HET_FLAGELLATES,900,/ML,
    A,1,1,1,,,,,,,OXYGEN_QC,4,,

    """
  with_tool(() => {
    expect run_command("-", input: input) == CommandResult { stdout }
  })
}

test "a wrong command line or an unreadable file exits with 2" with scenarios {
  with_tool(() => {
    expect run_command("x")
      == CommandResult { exit_code: 2, stderr: "tidy-bottles: \"x\": no such file or folder\n" }
    expect run_command("").exit_code == 2
    expect run_command("--help").stdout.contains("usage")
  })
}

test "--only keeps whole names in either case, once each and in the file's order" with scenarios {
  input =
    file_of("SALNTY,NITRAT,OXYGEN,OXYGEN_FLAG_W", "PSS-78,UMOL/KG,UMOL/KG,", ["-999,22.1,271.3,4"])
  stdout = "{headings}A,1,1,1,,,,,,,SALNTY,,PSS-78,\nA,1,1,1,,,,,,,OXYGEN,271.3,UMOL/KG,4\n"
  with_tool(() => {
    expect run_command("--only 'OXYGEN, salnty,Oxygen' -", input: input) == CommandResult { stdout }
    expect run_command("--only ph -", input: file_of("PH_TMP,ph", ",", ["25.0,7.9"]))
      == CommandResult { stdout: "{headings}A,1,1,1,,,,,,,PH,7.9,,\n" }
  })
}

test "--only names all that aren't parameters, even in a file with no samples" with scenarios {
  input = file_of("DATE,TIME,TIME_FLAG_W,PH,PH_FLAG_W", ",,,,", [])
  stderr = "tidy-bottles: -: not among this file's parameters: PH_FLAG_W, DATE, P, SAMPNO\n"
  with_tool(() => {
    expect run_command("--only PH_FLAG_W,PH,date,P,DATE,SAMPNO -", input: input)
      == CommandResult { exit_code: 2, stderr }
    expect run_command("--only PH,TIME -", input: input) == CommandResult { stdout: headings }
  })
}

test "--only checks the whole file, and its faults come before an unknown name" with scenarios {
  input = file_of("PH,DOC,DOC_FLAG_W", ",,", ["7.9,42,good"])
  stderr = "tidy-bottles: -: line 4: DOC_FLAG_W should be one digit, but is good\n"
  with_tool(() => {
    expect run_command("--only PH -", input: input) == CommandResult { exit_code: 1, stderr }
    expect run_command("--only NITRAT -", input: input) == CommandResult { exit_code: 1, stderr }
  })
}

// The file would be rejected with 1 if it were read.
fn expect_refusal(options: Str, message: Str) {
  expect run_command("{options} repeated")
    == CommandResult { exit_code: 2, stderr: "tidy-bottles: {message} (see --help)\n" }
}

test "a wrong --only is refused before the file is read" with scenarios {
  with_tool(() => {
    for list in ["", " ", ",", "PH,", ",PH", "PH, ,DOC"] {
      expect_refusal("--only '{list}'", "--only: has an empty name")
    }

    expect_refusal("--only PH --only PH", "--only was given twice")
  })
}

// Each of the four reasons is in this cast, and OXYGEN's flag is far from it.
const cast = """
  BOTTLE,20270106ABC
  EXPOCODE,STNNBR,CASTNO,SAMPNO,BTLNBR,BTLNBR_FLAG_W,OXYGEN_FLAG_W,CTDPRS,CTDPRS_FLAG_W,CTDTMP,OXYGEN
  ,,,,,,,DBAR,,ITS-90,UMOL/KG
  A,1,1,1,11,2,6,1002.4,2,4.10,271.30
  A,1,1,2,12,3,2,750.0,2,5.20,260.1
  A,1,1,3,13,2,3,500.2,3,6.30,250.0
  A,1,1,4,14,6,2,-999.0,9,7.40,240.5
  A,1,1,5,15,2,2,5.1,2,-1.80,-999.00
  END_DATA
  """

const screened_headings = "cruise,station,cast,sample,section,date,time,latitude,longitude,bottle,"
  + "parameter,value,unit,flag,pressure,pressure_unit,pressure_flag,bottle_flag"

const cast_counts = "tidy-bottles: kept 9 of 20 rows; missing 2, flag 3, bottle 3, pressure 3\n"

test "--screen prints the rows that pass, each with its pressure" with scenarios {
  stdout = """
    {screened_headings}
    A,1,1,1,,,,,,11,BTLNBR,11,,2,1002.4,DBAR,2,2
    A,1,1,1,,,,,,11,CTDPRS,1002.4,DBAR,2,1002.4,DBAR,2,2
    A,1,1,1,,,,,,11,CTDTMP,4.10,ITS-90,,1002.4,DBAR,2,2
    A,1,1,1,,,,,,11,OXYGEN,271.30,UMOL/KG,6,1002.4,DBAR,2,2
    A,1,1,2,,,,,,12,CTDPRS,750.0,DBAR,2,750.0,DBAR,2,3
    A,1,1,2,,,,,,12,CTDTMP,5.20,ITS-90,,750.0,DBAR,2,3
    A,1,1,5,,,,,,15,BTLNBR,15,,2,5.1,DBAR,2,2
    A,1,1,5,,,,,,15,CTDPRS,5.1,DBAR,2,5.1,DBAR,2,2
    A,1,1,5,,,,,,15,CTDTMP,-1.80,ITS-90,,5.1,DBAR,2,2

    """
  with_tool(() => {
    expect run_command("--screen -", input: cast) == CommandResult { stdout, stderr: cast_counts }
  })
}

test "--left-out prints the rows that fail, with their reasons and the same counts" with scenarios {
  stdout = """
    {screened_headings},reason
    A,1,1,2,,,,,,12,BTLNBR,12,,3,750.0,DBAR,2,3,flag
    A,1,1,2,,,,,,12,OXYGEN,260.1,UMOL/KG,2,750.0,DBAR,2,3,bottle
    A,1,1,3,,,,,,13,BTLNBR,13,,2,500.2,DBAR,3,2,pressure
    A,1,1,3,,,,,,13,CTDPRS,500.2,DBAR,3,500.2,DBAR,3,2,flag
    A,1,1,3,,,,,,13,CTDTMP,6.30,ITS-90,,500.2,DBAR,3,2,pressure
    A,1,1,3,,,,,,13,OXYGEN,250.0,UMOL/KG,3,500.2,DBAR,3,2,flag
    A,1,1,4,,,,,,14,BTLNBR,14,,6,,DBAR,9,6,bottle
    A,1,1,4,,,,,,14,CTDPRS,,DBAR,9,,DBAR,9,6,missing
    A,1,1,4,,,,,,14,CTDTMP,7.40,ITS-90,,,DBAR,9,6,pressure
    A,1,1,4,,,,,,14,OXYGEN,240.5,UMOL/KG,2,,DBAR,9,6,bottle
    A,1,1,5,,,,,,15,OXYGEN,,UMOL/KG,2,5.1,DBAR,2,2,missing

    """
  with_tool(() => {
    expect run_command("--screen --left-out -", input: cast)
      == CommandResult { stdout, stderr: cast_counts }
  })
}

test "the help doesn't offer to repeat an option" with scenarios {
  with_tool(() => {
    help = run_command("--help").stdout
    expect help.contains("--left-out") and not help.contains("repeat")
  })
}

test "a wrong --screen or --left-out is refused before the file is read" with scenarios {
  with_tool(() => {
    expect_refusal("--left-out", "--left-out needs --screen")
    expect_refusal("--screen --screen", "--screen was given twice")
    expect_refusal("--screen --left-out --left-out", "--left-out was given twice")

    // After --, it's the name of a file.
    expect run_command("--screen -- --screen").stderr.contains("no such file")
  })
}

test "the pressure screens a row even if it isn't picked" with scenarios {
  input = """
    BOTTLE,20270106ABC
    PH_TMP,DOC,EXPOCODE,STNNBR,CASTNO,SAMPNO,PH_FLAG_W,PH,CTDPRS
    DEG C,UMOL/KG,,,,,,,DBAR
    25.0,42.0,A,1,1,1,-999,7.701,0
    25.0,43.5,A,1,1,2,2,7.802,\u{2212}999
    25.0,,A,1,1,3,2,7.903,20.0
    END_DATA

    """
  stdout = """
    {screened_headings}
    A,1,1,1,,,,,,,DOC,42.0,UMOL/KG,,0,DBAR,,
    A,1,1,3,,,,,,,PH,7.903,,2,20.0,DBAR,,

    """
  stderr = "tidy-bottles: kept 2 of 6 rows; missing 1, flag 1, bottle 0, pressure 2\n"
  with_tool(() => {
    expect run_command("--screen --only PH,DOC -", input: input) == CommandResult { stdout, stderr }
  })
}

test "--flags replaces the accepted flags, for the pressure too" with scenarios {
  stdout = "{screened_headings}\nA,1,1,3,,,,,,13,OXYGEN,250.0,UMOL/KG,3,500.2,DBAR,3,2\n"
  stderr = "tidy-bottles: kept 1 of 5 rows; missing 1, flag 1, bottle 2, pressure 0\n"
  with_tool(() => {
    expect run_command("--screen --flags '3, 2,3' --only oxygen -", input: cast)
      == CommandResult { stdout, stderr }
  })
}

test "a wrong --flags is refused before the file is read" with scenarios {
  with_tool(() => {
    for list in ["", " ", "2,", "2,,6", "26", "02", "2 6", "+2", "-999", "x", "\u{ff12}"] {
      expect_refusal("--screen --flags='{list}'", "--flags: each flag has to be one digit")
    }

    expect_refusal("--flags 2,6", "--flags needs --screen")
    expect_refusal("--screen --flags 2 --flags 6", "--flags was given twice")
  })
}

test "keeping nothing is a success, and zeros are counted" with scenarios {
  stdout = "{screened_headings}\n"
  no_samples = "tidy-bottles: kept 0 of 0 rows; missing 0, flag 0, bottle 0, pressure 0\n"
  no_pressure = "tidy-bottles: kept 0 of 2 rows; missing 1, flag 0, bottle 0, pressure 1\n"
  with_tool(() => {
    expect run_command("--screen -", input: file_of("CTDPRS,PH", "DBAR,", []))
      == CommandResult { stdout, stderr: no_samples }
    expect run_command("--screen -", input: file_of("CTDPRS,PH", "DBAR,", ["-999,7.9"]))
      == CommandResult { stdout, stderr: no_pressure }
  })
}

test "a file's faults come first, then a lack of CTDPRS, then an unknown name" with scenarios {
  no_pressure = "tidy-bottles: -: there is no CTDPRS column, which is needed to screen readings\n"
  unknown = "tidy-bottles: -: not among this file's parameters: OXYGEN_FLAG_W\n"
  with_tool(() => {
    expect run_command("--screen --only NITRAT repeated") == run_command("repeated")
    expect run_command("--screen --only NITRAT -", input: file_of("OXYGEN", "UMOL/KG", ["271.3"]))
      == CommandResult { exit_code: 1, stderr: no_pressure }
    expect run_command("--screen -", input: file_of("OXYGEN", "UMOL/KG", []))
      == CommandResult { exit_code: 1, stderr: no_pressure }
    expect run_command("--screen --only OXYGEN,OXYGEN_FLAG_W -", input: cast)
      == CommandResult { exit_code: 2, stderr: unknown }
  })
}

test "a duplicate is rejected even if it would be screened out" with scenarios {
  input = """
    BOTTLE,20270106ABC
    EXPOCODE,STNNBR,CASTNO,SAMPNO,CTDPRS,OXYGEN,OXYGEN_FLAG_W
    ,,,,DBAR,UMOL/KG,
    A,1,1,1,10.0,271.3,2
    A,1,1,01,-999,-999,9
    END_DATA

    """
  stderr = "tidy-bottles: -: line 5: duplicate sample on lines 4 and 5: "
    + "cruise A, station 1, cast 1, sample 1\n"
  with_tool(() => {
    expect run_command("--screen -", input: input) == CommandResult { exit_code: 1, stderr }
  })
}

test "--decimals rounds each value, and none of the first ten columns" with scenarios {
  input = """
    BOTTLE,20270106DEMO
    EXPOCODE,STNNBR,CASTNO,SAMPNO,LATITUDE,LONGITUDE,CTDPRS,OXYGEN,OXYGEN_FLAG_W
    ,,,,,,DBAR,UMOL/KG,
    A,1.25,1,1,63.3011,-20.0052,1002.45,219.7042,2
    A,1.25,1,2,63.3011,-20.0052,5.1,-999.0000,9
    END_DATA

    """
  stdout = headings + """
    A,1.25,1,1,,,,63.3011,-20.0052,,CTDPRS,1002.5,DBAR,
    A,1.25,1,1,,,,63.3011,-20.0052,,OXYGEN,219.7,UMOL/KG,2
    A,1.25,1,2,,,,63.3011,-20.0052,,CTDPRS,5.1,DBAR,
    A,1.25,1,2,,,,63.3011,-20.0052,,OXYGEN,,UMOL/KG,9

    """
  with_tool(() => {
    expect run_command("--decimals 1 -", input: input) == CommandResult { stdout }
  })
}

test "a flagged position is rounded only as a value, and a unit never is" with scenarios {
  input = file_of("LATITUDE,LATITUDE_FLAG_W", "0.001,", ["63.3511,2"])
  stdout = "{headings}A,1,1,1,,,,63.3511,,,LATITUDE,63.4,0.001,2\n"
  with_tool(() => {
    expect run_command("--decimals 1 -", input: input) == CommandResult { stdout }
  })
}

test "--decimals can be any digit" with scenarios {
  input = file_of("X", "", ["0.1111111111"])
  with_tool(() => {
    for places in 0..=9 {
      value = if places == 0 { "0" } else { "0.{"1".repeat(places)}" }
      expect run_command("--decimals {places} -", input: input)
        == CommandResult { stdout: "{headings}A,1,1,1,,,,,,,X,{value},,\n" }
    }
  })
}

test "--decimals rounds the pressure too, in the rows that are kept or left out" with scenarios {
  input = file_of("BTLNBR,BTLNBR_FLAG_W,CTDPRS,OXYGEN,OXYGEN_FLAG_W", ",,DBAR,UMOL/KG,", [
    "1,2,1002.45,219.7542,2", "2,3,499.96,180.0499,2", "3,2,-999.00,201.26,2", "4,2,NaN,250.349,6",
  ])
  kept = """
    {screened_headings}
    A,1,1,1,,,,,,1,OXYGEN,219.8,UMOL/KG,2,1002.5,DBAR,,2
    A,1,1,4,,,,,,4,OXYGEN,250.3,UMOL/KG,6,NaN,DBAR,,2

    """
  left_out = """
    {screened_headings},reason
    A,1,1,2,,,,,,2,OXYGEN,180.0,UMOL/KG,2,500.0,DBAR,,3,bottle
    A,1,1,3,,,,,,3,OXYGEN,201.3,UMOL/KG,2,,DBAR,,2,pressure

    """
  stderr = "tidy-bottles: kept 2 of 4 rows; missing 0, flag 0, bottle 1, pressure 1\n"
  with_tool(() => {
    expect run_command("--screen --only OXYGEN --decimals 1 -", input: input)
      == CommandResult { stdout: kept, stderr }
    expect run_command("--decimals 1 --screen --left-out --only OXYGEN -", input: input)
      == CommandResult { stdout: left_out, stderr }
  })
}

test "rounding makes neither a value nor a pressure into the fill value" with scenarios {
  input = file_of("CTDPRS,X", "DBAR,", ["-998.96,-999.04"])
  stdout = "{screened_headings}\nA,1,1,1,,,,,,,X,-999.04,,,-998.96,DBAR,,\n"
  stderr = "tidy-bottles: kept 1 of 1 rows; missing 0, flag 0, bottle 0, pressure 0\n"
  with_tool(() => {
    expect run_command("--screen --only X --decimals 1 -", input: input)
      == CommandResult { stdout, stderr }
  })
}

test "a wrong --decimals is refused before the file is read" with scenarios {
  with_tool(() => {
    for places in ["", " ", "10", "01", "+1", "-1", "-0", " 1", "1.", "1,2", "x", "\u{ff12}"] {
      expect_refusal("--decimals '{places}'", "--decimals: has to be one digit")
    }

    expect_refusal("--decimals 1 --decimals 1", "--decimals was given twice")
  })
}

// The model below follows the specification, and calls nothing of the program's. Its types have
// few values, so that generated samples often clash.
type Label = Int where 1 <= it <= 2

// 0 stands for a flag that's written as the fill value.
type Flag = Int where 0 <= it <= 9

fn written(flag: Flag) -> Text {
  if flag == 0 { "-999" } else { "{flag}" }
}

fn printed(flag: Flag) -> Text {
  if flag == 0 { "" } else { "{flag}" }
}

table Value    | written: Str       | printed: Str {
  ordinary     | "34.700"           | "34.700"
  padded       | "   -1.80 "        | "-1.80"
  longitude    | "-179.9990"        | "-179.9990"
  time         | "0830"             | "0830"
  near_fill    | "-999.01"          | "-999.01"
  fill         | "-999"             | ""
  long_fill    | " -999.000"        | ""
  float_fill   | "-9.99E+02"        | ""
  blank        | " "                | ""
  typeset      | "\u{2212}1.80"     | "\u{2212}1.80"
  fortran      | "-9.98D+02"        | "-9.98D+02"
  typeset_fill | "\u{2212}999"      | ""
  fortran_fill | "-9.99D+02"        | ""
  hidden_fill  | "\u{200b} -999.00" | ""
}

type Decimals = Int where 0 <= it <= 4

// These are worked out by hand. near_fill isn't here, since it would round to the fill value.
table rounded(value: Value, decimals: Decimals) -> Str {
  :ordinary  | 0 => "35"
  :ordinary  | 1 => "34.7"
  :ordinary  | 2 => "34.70"
  :padded    | 0 => "-2"
  :padded    | 1 => "-1.8"
  :longitude | 0 => "-180"
  :longitude | 1 => "-180.0"
  :longitude | 2 => "-180.00"
  :longitude | 3 => "-179.999"
  _          | _ => value.printed
}

// `context` is the section, date, time, latitude, longitude and bottle.
data Bottle {
  identity: [Label; 4],
  is_zero_padded: Bool,
  follows_blank_line: Bool,
  ph: Value,
  ph_flag: Flag,
  temperature: Value,
  temperature_flag: Flag,
  pressure: Value,
  context: [Value; 6],
  bottle_flag: Flag,
}

const model_names = "EXPOCODE,STNNBR,CASTNO,SAMPNO,PH,PH_FLAG_W,PH_TMP,PH_TMP_FLAG_W,CTDPRS,"
  + "SECT_ID,DATE,TIME,LATITUDE,LONGITUDE,BTLNBR,BTLNBR_FLAG_W"

const model_units = ",,,,TOTAL,,DEG C,,DBAR,,,,,,,"

fn Bottle.label(self) -> Text {
  zeros = if @is_zero_padded { "00" } else { "" }
  "{@identity[0]},{zeros}{@identity[1]},{zeros}{@identity[2]},{zeros}{@identity[3]}"
}

fn Bottle.row(self) -> Text {
  "{@label()},{@ph.written},{written(@ph_flag)},{@temperature.written},"
    + "{written(@temperature_flag)},{@pressure.written},"
    + "{@context.map(value => value.written).join(",")},{written(@bottle_flag)}"
}

// `order` lists the file's columns by their positions in model_names.
fn in_order(line: Str, order: [Int]) -> Text {
  parts = line.split(',').list()
  order.map(at => parts[at]).join(",") + "\n"
}

fn model_input(bottles: [Bottle], order: [Int]) -> Text {
  var input = "BOTTLE,20270106ABC\n# A comment\n"
  input += in_order(model_names, order) + in_order(model_units, order)
  for bottle in bottles {
    if bottle.follows_blank_line { input += "\n" }
    input += in_order(bottle.row(), order)
  }

  input + "END_DATA\n"
}

fn line_of(bottles: [Bottle], at: Int) -> Int {
  5 + at + bottles[..at + 1].count(bottle => bottle.follows_blank_line)
}

fn model_result(bottles: [Bottle], order: [Int]) -> CommandResult {
  var stdout = headings
  for at, bottle in bottles {
    if bottles[..at].find_where(other => other.identity == bottle.identity) is some(earlier) {
      (id, first, second) = (bottle.identity, line_of(bottles, earlier), line_of(bottles, at))
      stderr = "tidy-bottles: -: line {second}: duplicate sample on lines {first} and "
        + "{second}: cruise {id[0]}, station {id[1]}, cast {id[2]}, sample {id[3]}\n"
      return CommandResult { exit_code: 1, stderr }
    }

    var start = bottle.label()
    for place, value in bottle.context {
      start += if order.has(9 + place) { ",{value.printed}" } else { "," }
    }

    for column in order {
      stdout += match column {
        4 => "{start},PH,{bottle.ph.printed},TOTAL,{printed(bottle.ph_flag)}\n"
        6 =>
          "{start},PH_TMP,{bottle.temperature.printed},DEG C,{printed(bottle.temperature_flag)}\n"
        8 => "{start},CTDPRS,{bottle.pressure.printed},DBAR,\n"
        14 if order.has(15) =>
          "{start},BTLNBR,{bottle.context[5].printed},,{printed(bottle.bottle_flag)}\n"
        else => ""
      }
    }
  }

  CommandResult { stdout }
}

test "matches a simple model, whatever the column order" (bottles: List<Bottle>, seed: u32)
    with scenarios {
  // Each column about the sample is in three files out of four, and a flag needs its column.
  var generator = random.new(seed), order = List<Int>()
  for column in 0..15 {
    if column < 9 or generator.below(4) > 0 { order.push(column) }
  }

  if order.has(14) and generator.below(4) > 0 { order.push(15) }
  generator.shuffle(edit order)

  // A long list nearly always has a duplicate, so it's also tried without them.
  var distinct = List<Bottle>()
  for bottle in bottles {
    if distinct.all(other => other.identity != bottle.identity) { distinct.push(bottle) }
  }

  with_tool(() => {
    expect run_command("-", input: model_input(bottles, order)) == model_result(bottles, order)
    expect run_command("-", input: model_input(distinct, order)) == model_result(distinct, order)
  })
}

// The model of screening follows the ticket. It also calls nothing of the program's.
table Parameter | column: Str | unit: Str | is_exempt: Bool {
  pressure      | "CTDPRS"    | "DBAR"    | true
  bottle        | "BTLNBR"    | ""        | false
  oxygen        | "OXYGEN"    | "UMOL/KG" | false
  sensor        | "CTDOXY"    | "ML/L"    | true
  depth         | "DEPTH"     | "METERS"  | true
  reference     | "REFTMP"    | "ITS-90"  | true
}

// A sample has one of these for each parameter.
data Reading { value: Value, flag: Flag }

// `order` lists the file's columns: 0 to 5 are the parameters, 6 to 11 their flags, and 12 to 15
// the identity. `picked` is empty if there's no --only.
data Screening {
  samples: List<[Reading; 6]>,
  order: List<Int>,
  accepted: List<Flag>,
  picked: List<Parameter>,
  decimals: Decimals?,
}

fn Screening.input(self) -> Text {
  names = Parameter.all.map(parameter => parameter.column)
  flag_names = names.map(name => "{name}_FLAG_W")
  units = Parameter.all.map(parameter => parameter.unit)
  var input = "BOTTLE\n"
  input += in_order(
    "{names.join(",")},{flag_names.join(",")},EXPOCODE,STNNBR,CASTNO,SAMPNO",
    @order,
  )
  input += in_order("{units.join(",")},,,,,,,,,,", @order)
  for at, sample in @samples {
    values = sample.map(reading => reading.value.written).join(",")
    flags = sample.map(reading => written(reading.flag)).join(",")
    input += in_order("{values},{flags},A,1,1,{at}", @order)
  }

  input + "END_DATA\n"
}

fn Screening.value(self, sample: [Reading], parameter: Parameter) -> Text {
  if @order.has(Int(parameter)) { sample[Int(parameter)].value.printed } else { "" }
}

fn Screening.rounded(self, sample: [Reading], parameter: Parameter) -> Text {
  decimals = @decimals else return @value(sample, parameter)
  rounded(sample[Int(parameter)].value, decimals)
}

fn Screening.has_flag(self, parameter: Parameter) -> Bool { @order.has(Int(parameter) + 6) }

fn Screening.flag(self, sample: [Reading], parameter: Parameter) -> Text {
  if @has_flag(parameter) { printed(sample[Int(parameter)].flag) } else { "" }
}

fn Screening.verdict(self, sample: [Reading], parameter: Parameter) -> Text {
  flag = sample[Int(parameter)].flag
  if @value(sample, parameter) == "" { return "missing" }
  if @has_flag(parameter) and (flag == 0 or not @accepted.has(flag)) { return "flag" }

  is_trouble = ["3", "4", "6", "7", "8", "9"].has(@flag(sample, :bottle))
  if is_trouble and not parameter.is_exempt { return "bottle" }
  if parameter != :pressure and @verdict(sample, :pressure) != "kept" { return "pressure" }
  "kept"
}

// The parameters that have rows, in the file's order. BTLNBR only has them if it has a flag.
fn Screening.parameters(self) -> List<Parameter> {
  @order
    .filter(column => column < 6)
    .map(column => Parameter.all[column])
    .filter(parameter => parameter != :bottle or @has_flag(:bottle))
}

// Returns what's printed with no --screen, with it, and with --left-out too.
fn Screening.results(self) -> [CommandResult; 3] {
  var all = headings, kept = "{screened_headings}\n", left_out = "{screened_headings},reason\n"
  var verdicts = List<Text>()
  for at, sample in @samples {
    ending =
      "{@rounded(sample, :pressure)},DBAR," + "{@flag(sample, :pressure)},{@flag(sample, :bottle)}"
    for parameter in @parameters() {
      if not @picked.is_empty() and not @picked.has(parameter) { continue }
      row = "A,1,1,{at},,,,,,{@value(sample, :bottle)},{parameter.column},"
        + "{@rounded(sample, parameter)},{parameter.unit},{@flag(sample, parameter)}"
      verdict = @verdict(sample, parameter)
      all += "{row}\n"
      if verdict == "kept" {
        kept += "{row},{ending}\n"
      } else {
        left_out += "{row},{ending},{verdict}\n"
      }

      verdicts.push(verdict)
    }
  }

  tallies = ["missing", "flag", "bottle", "pressure"].map(
    word => "{word} {verdicts.count(each => each == word)}"
  )
  stderr = "tidy-bottles: kept {verdicts.count(each => each == "kept")} of {verdicts.size} rows; "
    + "{tallies.join(", ")}\n"
  [
    CommandResult { stdout: all },
    CommandResult { stdout: kept, stderr },
    CommandResult { stdout: left_out, stderr },
  ]
}

test "screening matches a simple model, whatever the columns and the options" (
  samples: List<[Reading; 6]>,
  flags: List<Flag>,
  picked: List<Parameter>,
  decimals: Decimals,
  seed: u32,
) with scenarios {
  // Each column that a file may lack is in three out of four, and a flag needs its column.
  var generator = random.new(seed), order: List<Int> = [0, 12, 13, 14, 15]
  for column in 1..12 {
    if generator.below(4) > 0 and (column < 6 or order.has(column - 6)) { order.push(column) }
  }

  generator.shuffle(edit order)
  var model = Screening {
    samples,
    order,
    accepted: if flags.is_empty() { [2, 6] } else { flags },
    picked: [],
    decimals: none,
  }

  model.picked = picked.filter(parameter => model.parameters().has(parameter))

  names = model.picked.map(parameter => parameter.column.lower_ascii()).join(",")
  only = if names == "" { "" } else { "--only {names}" }
  accept = if flags.is_empty() { "" } else { "--flags {flags.map(flag => "{flag}").join(",")}" }
  input = model.input()
  with_tool(() => {
    for options in [only, "{only} --decimals {decimals}"] {
      model.decimals = if options == only { none } else { decimals }
      expected = model.results()
      expect run_command("{options} -", input: input) == expected[0]
      expect run_command("--screen {accept} {options} -", input: input) == expected[1]
      expect run_command("{options} --left-out {accept} --screen -", input: input) == expected[2]
    }
  })
}

// Some of these would mean something else at the start of another line.
table Unit   | written: Str {
  ordinary   | "UMOL/KG"
  blank      | ""
  per_volume | "#/ML"
  count      | "#"
  wordy      | "# of cells"
  stamp      | "BOTTLE"
  fill       | "-999"
}

test "any column can come first, whatever its unit" (units: [Unit; 3], seed: u32) with scenarios {
  (bact, virus) = (units[0].written, units[1].written)
  flag = each(Unit.blank, units[2]).written
  lines: List<Text> = [
    "BACT,VIRUS,VIRUS_FLAG_W,EXPOCODE,STNNBR,CASTNO,SAMPNO",
    "{bact},{virus},{flag},,,,",
    "5000,60,2,A,1,1,1",
  ]

  rows: List<Text> = ["A,1,1,1,,,,,,,BACT,5000,{bact},\n", "A,1,1,1,,,,,,,VIRUS,60,{virus},2\n"]
  var generator = random.new(seed), order = List.filled_by(7, at => at)
  generator.shuffle(edit order)
  with_tool(() => {
    for first in 0..7 {
      turned = order[first..] + order[..first]
      input = "BOTTLE\n{lines.map(line => in_order(line, turned)).join("")}END_DATA\n"
      stdout = headings + turned.filter_map(column => rows.get(column)).join("")
      stderr = "tidy-bottles: -: line 3: a flag has no unit, but {flag} is under VIRUS_FLAG_W\n"
      expected = if flag == "" {
        CommandResult { stdout }
      } else {
        CommandResult { exit_code: 1, stderr }
      }

      expect run_command("-", input: input) == expected
    }
  })
}
