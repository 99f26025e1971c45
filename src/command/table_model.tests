// A model of the plain table and of duplicates. It follows SPEC.md, and calls nothing of the
// program's.
import random
import server/scenarios { CommandResult, run_command }
import ../main { headings, with_tool }
import ./model_cells { Flag, Value, in_order, printed, written }

// This has few values, so that generated samples often clash.
type Label = Int where 1 <= it <= 2

// `context` is the section, date, time, latitude, longitude and bottle.
data Bottle {
  identity: [Label; 4],
  is_zero_padded: Bool,
  follows_blank_line: Bool,
  ph: Value,
  ph_flag: Flag,
  temperature: Value,
  temperature_flag: Flag,
  pressure: Value,
  context: [Value; 6],
  bottle_flag: Flag,
}

const model_names = "EXPOCODE,STNNBR,CASTNO,SAMPNO,PH,PH_FLAG_W,PH_TMP,PH_TMP_FLAG_W,CTDPRS,"
  + "SECT_ID,DATE,TIME,LATITUDE,LONGITUDE,BTLNBR,BTLNBR_FLAG_W"

const model_units = ",,,,TOTAL,,DEG C,,DBAR,,,,,,,"

fn Bottle.label(self) -> Text {
  zeros = if @is_zero_padded { "00" } else { "" }
  "{@identity[0]},{zeros}{@identity[1]},{zeros}{@identity[2]},{zeros}{@identity[3]}"
}

fn Bottle.row(self) -> Text {
  "{@label()},{@ph.written},{written(@ph_flag)},{@temperature.written},"
    + "{written(@temperature_flag)},{@pressure.written},"
    + "{@context.map(value => value.written).join(",")},{written(@bottle_flag)}"
}

fn model_input(bottles: [Bottle], order: [Int]) -> Text {
  var input = "BOTTLE,20270106ABC\n# A comment\n"
  input += in_order(model_names, order) + in_order(model_units, order)
  for bottle in bottles {
    if bottle.follows_blank_line { input += "\n" }
    input += in_order(bottle.row(), order)
  }

  input + "END_DATA\n"
}

fn line_of(bottles: [Bottle], at: Int) -> Int {
  5 + at + bottles[..at + 1].count(bottle => bottle.follows_blank_line)
}

fn model_result(bottles: [Bottle], order: [Int]) -> CommandResult {
  var stdout = headings
  for at, bottle in bottles {
    if bottles[..at].find_where(other => other.identity == bottle.identity) is some(earlier) {
      (id, first, second) = (bottle.identity, line_of(bottles, earlier), line_of(bottles, at))
      stderr = "tidy-bottles: -: line {second}: duplicate sample on lines {first} and "
        + "{second}: cruise {id[0]}, station {id[1]}, cast {id[2]}, sample {id[3]}\n"
      return CommandResult { exit_code: 1, stderr }
    }

    var start = bottle.label()
    for place, value in bottle.context {
      start += if order.has(9 + place) { ",{value.printed}" } else { "," }
    }

    for column in order {
      stdout += match column {
        4 => "{start},PH,{bottle.ph.printed},TOTAL,{printed(bottle.ph_flag)}\n"
        6 =>
          "{start},PH_TMP,{bottle.temperature.printed},DEG C,{printed(bottle.temperature_flag)}\n"
        8 => "{start},CTDPRS,{bottle.pressure.printed},DBAR,\n"
        14 if order.has(15) =>
          "{start},BTLNBR,{bottle.context[5].printed},,{printed(bottle.bottle_flag)}\n"
        else => ""
      }
    }
  }

  CommandResult { stdout }
}

test "matches a simple model, whatever the column order" (bottles: List<Bottle>, seed: u32)
    with scenarios {
  // Each column about the sample is in three files out of four, and a flag needs its column.
  var generator = random.new(seed), order = List<Int>()
  for column in 0..15 {
    if column < 9 or generator.below(4) > 0 { order.push(column) }
  }

  if order.has(14) and generator.below(4) > 0 { order.push(15) }
  generator.shuffle(edit order)

  // A long list nearly always has a duplicate, so it's also tried without them.
  var distinct = List<Bottle>()
  for bottle in bottles {
    if distinct.all(other => other.identity != bottle.identity) { distinct.push(bottle) }
  }

  with_tool(() => {
    expect run_command("-", input: model_input(bottles, order)) == model_result(bottles, order)
    expect run_command("-", input: model_input(distinct, order)) == model_result(distinct, order)
  })
}
