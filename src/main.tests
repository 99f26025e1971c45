// These tests run the real main on a simulated machine.
import random
import server/scenarios { CommandResult, run_command }

const head = "BOTTLE,20270106ABC\nEXPOCODE,STNNBR,CASTNO,SAMPNO,PH_FLAG_W,PH\n,,,,,TOTAL\n"
const good = "{head}A,1,1,1,2,7.90\nA,1,1,2,9,-999.00\nEND_DATA\n"
const repeated = "{head}A,1,1,1,2,7.90\nA,1,1,2,2,7.91\nA,1,1,1,3,7.92\nEND_DATA\n"

const headings = "cruise,station,cast,sample,section,date,time,latitude,longitude,bottle,"
  + "parameter,value,unit,flag\n"

fn with_tool(scene: fn()) {
  scenarios.run(main, autostart: false, files: [("good", good), ("repeated", repeated)], scene)
}

test "a file or standard input becomes a table" with scenarios {
  stdout = "{headings}A,1,1,1,,,,,,,PH,7.90,TOTAL,2\nA,1,1,2,,,,,,,PH,,TOTAL,9\n"
  with_tool(() => {
    expect run_command("good") == CommandResult { stdout }
    expect run_command("-", input: good) == CommandResult { stdout }
  })
}

test "a duplicate is rejected with both lines, and no table" with scenarios {
  stderr = "tidy-bottles: repeated: line 6: duplicate sample on lines 4 and 6: "
    + "cruise A, station 1, cast 1, sample 1\n"
  with_tool(() => {
    expect run_command("repeated") == CommandResult { exit_code: 1, stderr }
  })
}

test "a wrong command line or an unreadable file exits with 2" with scenarios {
  with_tool(() => {
    expect run_command("x")
      == CommandResult { exit_code: 2, stderr: "tidy-bottles: \"x\": no such file or folder\n" }
    expect run_command("").exit_code == 2
    expect run_command("--help").stdout.contains("usage")
  })
}

// The model below follows the specification, and calls nothing of the program's. Its types have
// few values, so that generated samples often clash.
type Label = Int where 1 <= it <= 2
type Flag = Int where 1 <= it <= 9

table Value | written: Str | printed: Str {
  ordinary  | "34.700"     | "34.700"
  padded    | "   -1.80 "  | "-1.80"
  near_fill | "-999.01"    | "-999.01"
  fill      | "-999"       | ""
  long_fill | " -999.000"  | ""
}

data Bottle {
  identity: [Label; 4],
  ph: Value,
  ph_flag: Flag,
  temperature: Value,
  temperature_flag: Flag,
  pressure: Value,
}

const model_names = "EXPOCODE,STNNBR,CASTNO,SAMPNO,PH,PH_FLAG_W,PH_TMP,PH_TMP_FLAG_W,CTDPRS"
const model_units = ",,,,TOTAL,,DEG C,,DBAR"

fn Bottle.label(self) -> Text { @identity.map(part => "{part}").join(",") }

// The samples begin on line 4, and `order` lists the columns by their positions in model_names.
fn model_input(bottles: [Bottle], order: [Int]) -> Text {
  rows = bottles.map(bottle => {
    "{bottle.label()},{bottle.ph.written},{bottle.ph_flag},{bottle.temperature.written},"
      + "{bottle.temperature_flag},{bottle.pressure.written}"
  })

  var input = "BOTTLE,20270106ABC\n"
  for line in [model_names, model_units] + rows {
    parts = line.split(',').list()
    input += order.map(at => parts[at]).join(",") + "\n"
  }

  input + "END_DATA\n"
}

fn model_result(bottles: [Bottle], order: [Int]) -> CommandResult {
  var stdout = headings
  for at, bottle in bottles {
    if bottles[..at].find_where(other => other.identity == bottle.identity) is some(earlier) {
      id = bottle.identity
      stderr = "tidy-bottles: -: line {at + 4}: duplicate sample on lines {earlier + 4} and "
        + "{at + 4}: cruise {id[0]}, station {id[1]}, cast {id[2]}, sample {id[3]}\n"
      return CommandResult { exit_code: 1, stderr }
    }

    start = "{bottle.label()},,,,,,"
    for column in order {
      stdout += match column {
        4 => "{start},PH,{bottle.ph.printed},TOTAL,{bottle.ph_flag}\n"
        6 => "{start},PH_TMP,{bottle.temperature.printed},DEG C,{bottle.temperature_flag}\n"
        8 => "{start},CTDPRS,{bottle.pressure.printed},DBAR,\n"
        else => ""
      }
    }
  }

  CommandResult { stdout }
}

test "matches a simple model, whatever the column order" (bottles: List<Bottle>, seed: u32)
    with scenarios {
  var order = List.filled_by(9, at => at), generator = random.new(seed)
  generator.shuffle(edit order)

  // A long list nearly always has a duplicate, so it's also tried without them.
  var distinct = List<Bottle>()
  for bottle in bottles {
    if distinct.all(other => other.identity != bottle.identity) { distinct.push(bottle) }
  }

  with_tool(() => {
    expect run_command("-", input: model_input(bottles, order)) == model_result(bottles, order)
    expect run_command("-", input: model_input(distinct, order)) == model_result(distinct, order)
  })
}
