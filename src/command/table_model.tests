// A model of the plain table and of duplicates. It follows SPEC.md, and calls nothing of the
// program's.
import random
import server/scenarios { CommandResult, run_command }
import ../bottle_files { framed }
import ../main { headings, with_tool }
import ./model_cells { Flag, Value, printed, written }

// This has few values, so that generated samples often clash.
type Label = Int where 1 <= it <= 2

data Identity { cruise: Label, station: Label, cast: Label, sample: Label }

data Bottle {
  identity: Identity,
  is_zero_padded: Bool,
  follows_blank_line: Bool,
  ph: Value,
  ph_flag: Flag,
  temperature: Value,
  temperature_flag: Flag,
  pressure: Value,
  section: Value,
  date: Value,
  time: Value,
  latitude: Value,
  longitude: Value,
  number: Value,
  number_flag: Flag,
}

table Column       | written: Str    | unit: Str | is_optional: Bool {
  cruise           | "EXPOCODE"      | ""        | false
  station          | "STNNBR"        | ""        | false
  cast             | "CASTNO"        | ""        | false
  sample           | "SAMPNO"        | ""        | false
  ph               | "PH"            | "TOTAL"   | false
  ph_flag          | "PH_FLAG_W"     | ""        | false
  temperature      | "PH_TMP"        | "DEG C"   | false
  temperature_flag | "PH_TMP_FLAG_W" | ""        | false
  pressure         | "CTDPRS"        | "DBAR"    | false
  section          | "SECT_ID"       | ""        | true
  date             | "DATE"          | ""        | true
  time             | "TIME"          | ""        | true
  latitude         | "LATITUDE"      | ""        | true
  longitude        | "LONGITUDE"     | ""        | true
  number           | "BTLNBR"        | ""        | true
  number_flag      | "BTLNBR_FLAG_W" | ""        | true
}

fn Bottle.cell(self, column: Column) -> Text {
  zeros = if @is_zero_padded { "00" } else { "" }
  match column {
    :cruise => "{@identity.cruise}"
    :station => "{zeros}{@identity.station}"
    :cast => "{zeros}{@identity.cast}"
    :sample => "{zeros}{@identity.sample}"
    :ph => @ph.written
    :ph_flag => written(@ph_flag)
    :temperature => @temperature.written
    :temperature_flag => written(@temperature_flag)
    :pressure => @pressure.written
    :section => @section.written
    :date => @date.written
    :time => @time.written
    :latitude => @latitude.written
    :longitude => @longitude.written
    :number => @number.written
    :number_flag => written(@number_flag)
  }
}

// `order` lists the file's columns.
fn model_input(bottles: [Bottle], order: [Column]) -> Text {
  var lines: List<Text> = ["# A comment"]
  lines.push(order.map(column => column.written).join(","))
  lines.push(order.map(column => column.unit).join(","))
  for bottle in bottles {
    if bottle.follows_blank_line { lines.push("") }
    lines.push(order.map(column => bottle.cell(column)).join(","))
  }

  framed(lines.join("\n"))
}

// The ten cells that begin each of the bottle's rows in the table.
fn Bottle.row_start(self, order: [Column]) -> Text {
  var start = "{@cell(:cruise)},{@cell(:station)},{@cell(:cast)},{@cell(:sample)}"
  context: List<(Column, Value)> = [
    (:section, @section),
    (:date, @date),
    (:time, @time),
    (:latitude, @latitude),
    (:longitude, @longitude),
    (:number, @number),
  ]

  for (column, value) in context {
    start += if order.has(column) { ",{value.printed}" } else { "," }
  }

  start
}

fn line_of(bottles: [Bottle], at: Int) -> Int {
  5 + at + bottles[..at + 1].count(bottle => bottle.follows_blank_line)
}

fn model_result(bottles: [Bottle], order: [Column]) -> CommandResult {
  var stdout = headings
  for at, bottle in bottles {
    if bottles[..at].find_where(other => other.identity == bottle.identity) is some(earlier) {
      (id, first, second) = (bottle.identity, line_of(bottles, earlier), line_of(bottles, at))
      stderr = "tidy-bottles: -: line {second}: duplicate sample on lines {first} and "
        + "{second}: cruise {id.cruise}, station {id.station}, "
        + "cast {id.cast}, sample {id.sample}\n"
      return CommandResult { exit_code: 1, stderr }
    }

    start = bottle.row_start(order)
    for column in order {
      stdout += match column {
        :ph => "{start},PH,{bottle.ph.printed},TOTAL,{printed(bottle.ph_flag)}\n"
        :temperature =>
          "{start},PH_TMP,{bottle.temperature.printed},DEG C,{printed(bottle.temperature_flag)}\n"
        :pressure => "{start},CTDPRS,{bottle.pressure.printed},DBAR,\n"
        :number if order.has(:number_flag) =>
          "{start},BTLNBR,{bottle.number.printed},,{printed(bottle.number_flag)}\n"
        else => ""
      }
    }
  }

  CommandResult { stdout }
}

test "matches a simple model, whatever the column order" (bottles: List<Bottle>, seed: u32)
    with scenarios {
  // Each optional column is in three files out of four, and a flag needs its column.
  var generator = random.new(seed), order = List<Column>()
  for column in Column.all {
    if column == :number_flag and not order.has(:number) { continue }
    if not column.is_optional or generator.below(4) > 0 { order.push(column) }
  }

  generator.shuffle(edit order)

  // A long list nearly always has a duplicate, so it's also tried without them.
  var distinct = List<Bottle>()
  for bottle in bottles {
    if distinct.all(other => other.identity != bottle.identity) { distinct.push(bottle) }
  }

  with_tool(() => {
    expect run_command("-", input: model_input(bottles, order)) == model_result(bottles, order)
    expect run_command("-", input: model_input(distinct, order)) == model_result(distinct, order)
  })
}
