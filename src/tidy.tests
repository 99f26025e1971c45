import system { FakeStdout }
import ./position

with Stdout = FakeStdout.new()

fn table_of(input: Str) -> Text {
  var output = FakeStdout.new()
  with Stdout = edit output { print(View {}, exchange.read(input)) }
  output.out.utf8() else panic("the table is UTF-8")
}

// Returns the rows for one sample, whose names, units and cells are given without its identity.
fn rows_of(names: Str, units: Str, row: Str) -> List<Text> {
  input = "BOTTLE\nEXPOCODE,STNNBR,CASTNO,SAMPNO,{names}\n,,,,{units}\nA,01,2,3,{row}\nEND_DATA"
  table_of(input).lines()[1..].map(line => copy line)
}

test "each measurement has its own unit and flag" {
  expect rows_of(
    "SALNTY_FLAG_W,OXYGEN,CTDPRS,SALNTY,OXYGEN_FLAG_W",
    ",UMOL/KG,DBAR,PSS-78,",
    "2,201.0,5.1,34.70,4",
  )
    == [
      "A,01,2,3,,,,,,,OXYGEN,201.0,UMOL/KG,4",
      "A,01,2,3,,,,,,,CTDPRS,5.1,DBAR,",
      "A,01,2,3,,,,,,,SALNTY,34.70,PSS-78,2",
    ]
}

test "a missing value keeps its row and its flag" {
  expect rows_of("PH,PH_FLAG_W", ",", "-999.0000,9") == ["A,01,2,3,,,,,,,PH,,,9"]
  expect rows_of("PH,PH_FLAG_W", ",", "-999,2") == ["A,01,2,3,,,,,,,PH,,,2"]
}

test "the fill value doesn't come out as a flag, a time or a position" {
  expect rows_of("TIME,LATITUDE,PH,PH_FLAG_W", ",,,", "-999,-999.0000,7.9,-999")
    == ["A,01,2,3,,,,,,,PH,7.9,,"]
}

test "nor does a disguised one, and no reading is respelled" {
  row = "\u{2212}999,-9.99d2,\u{2212}20.5,-9.98D+02,\u{2013}999,\u{200b} -999.00,9"
  expect rows_of("DATE,LATITUDE,LONGITUDE,PH,PH_FLAG_W,OXYGEN,OXYGEN_FLAG_W", ",,,,,,", row)
    == ["A,01,2,3,,,,,\u{2212}20.5,,PH,-9.98D+02,,", "A,01,2,3,,,,,\u{2212}20.5,,OXYGEN,,,9"]
}

test "a bottle's flag has a row of its own" {
  names = "BTLNBR_FLAG_W,PH,BTLNBR,LONGITUDE,LATITUDE,TIME,DATE,SECT_ID"
  expect rows_of(names, ",,,,,,,", "3,7.9,24,-20.5,63.3,0830,20130803,A16N") == [
    "A,01,2,3,A16N,20130803,0830,63.3,-20.5,24,PH,7.9,,",
    "A,01,2,3,A16N,20130803,0830,63.3,-20.5,24,BTLNBR,24,,3",
  ]
}

test "a quote in a cell can't swallow the cells after it" {
  expect rows_of("NOTE", "", `6" tube`) == [`A,01,2,3,,,,,,,NOTE,"6"" tube",,`]
}

test "each position that the promises name is under its own heading" {
  plain = cells.split(headings(View {}))
  kept = cells.split(headings(View { screen: screen.Screen { flags: Set() } }))
  expect plain.size == position.plain_size and kept.size == position.kept_size
  expect kept[position.longitude] == "longitude"
  expect kept[position.bottle] == "bottle"
  expect kept[position.parameter] == "parameter"
  expect kept[position.value] == "value"
  expect kept[position.unit] == "unit"
  expect kept[position.flag] == "flag"
  expect kept[position.pressure] == "pressure"
  expect kept[position.pressure_unit] == "pressure_unit"
  expect kept[position.pressure_flag] == "pressure_flag"
  expect kept[position.bottle_flag] == "bottle_flag"
}

// Returns the most of the table that's held at once, for one sample with this many measurements.
fn largest_piece(cruise: Str, count: Size) -> Int {
  names = List.filled_by(count, at => ",P{at}").join("")
  input = "BOTTLE\nEXPOCODE,STNNBR,CASTNO,SAMPNO{names}\n,,,{",".repeat(count)}\n"
    + "{cruise},1,1,1{",1".repeat(count)}\nEND_DATA"
  print(View {}, exchange.read(input))
  Stdout.write.calls.map(call => call.args.data.size).max() else panic("there are headings")
}

test "a long cruise name isn't held once for each measurement" {
  expect largest_piece("A".repeat(5000), 1000) < 5100
}

// A row has the cruise, a parameter's name and a few bytes more, and the headings have 99 bytes.
test "no more than a row is held at once, however wide the file is" (length: u8, count: u8) {
  cruise = "A".repeat(Int(length) + 1)
  expect largest_piece(cruise, count) <= cruise.size + 99
}
