import system { FakeStdout }
import ./bottle_files { file_of, framed }
import ./position

with Stdout = FakeStdout.new()

// Returns the rows for one sample, whose station, cast and number all differ.
fn printed_rows(names: Str, units: Str, row: Str) -> List<Text> {
  file = exchange.read(file_of(names, units, [row], cast: "A,03,2"))
  var output = FakeStdout.new()
  with Stdout = edit output { print(View {}, file) }
  text = output.out.utf8() else panic("the table is UTF-8")
  text.lines()[1..].map(line => copy line)
}

test "each measurement has its own unit and flag" {
  expect printed_rows(
    "SALNTY_FLAG_W,OXYGEN,CTDPRS,SALNTY,OXYGEN_FLAG_W",
    ",UMOL/KG,DBAR,PSS-78,",
    "2,201.0,5.1,34.70,4",
  )
    == [
      "A,03,2,1,,,,,,,OXYGEN,201.0,UMOL/KG,4",
      "A,03,2,1,,,,,,,CTDPRS,5.1,DBAR,",
      "A,03,2,1,,,,,,,SALNTY,34.70,PSS-78,2",
    ]
}

test "a missing value keeps its row and its flag" {
  expect printed_rows("PH,PH_FLAG_W", ",", "-999.0000,9") == ["A,03,2,1,,,,,,,PH,,,9"]
  expect printed_rows("PH,PH_FLAG_W", ",", "-999,2") == ["A,03,2,1,,,,,,,PH,,,2"]
}

test "the fill value doesn't come out as a flag, a time or a position" {
  expect printed_rows("TIME,LATITUDE,PH,PH_FLAG_W", ",,,", "-999,-999.0000,7.9,-999")
    == ["A,03,2,1,,,,,,,PH,7.9,,"]
}

test "nor does a disguised one, and no reading is respelled" {
  row = "\u{2212}999,-9.99d2,\u{2212}20.5,-9.98D+02,\u{2013}999,\u{200b} -999.00,9"
  expect printed_rows("DATE,LATITUDE,LONGITUDE,PH,PH_FLAG_W,OXYGEN,OXYGEN_FLAG_W", ",,,,,,", row)
    == ["A,03,2,1,,,,,\u{2212}20.5,,PH,-9.98D+02,,", "A,03,2,1,,,,,\u{2212}20.5,,OXYGEN,,,9"]
}

test "a bottle's flag has a row of its own" {
  names = "BTLNBR_FLAG_W,PH,BTLNBR,LONGITUDE,LATITUDE,TIME,DATE,SECT_ID"
  expect printed_rows(names, ",,,,,,,", "3,7.9,24,-20.5,63.3,0830,20130803,A16N") == [
    "A,03,2,1,A16N,20130803,0830,63.3,-20.5,24,PH,7.9,,",
    "A,03,2,1,A16N,20130803,0830,63.3,-20.5,24,BTLNBR,24,,3",
  ]
}

test "a quote in a cell can't swallow the cells after it" {
  expect printed_rows("NOTE", "", `6" tube`) == [`A,03,2,1,,,,,,,NOTE,"6"" tube",,`]
}

test "each position that the promises name is under its own heading" {
  plain = cells.split(headings(View {}))
  kept = cells.split(headings(View { screen: screen.Screen { flags: Set() } }))
  expect plain.size == position.plain_size and kept.size == position.kept_size
  expect kept[position.longitude] == "longitude"
  expect kept[position.bottle] == "bottle"
  expect kept[position.parameter] == "parameter"
  expect kept[position.value] == "value"
  expect kept[position.unit] == "unit"
  expect kept[position.flag] == "flag"
  expect kept[position.pressure] == "pressure"
  expect kept[position.pressure_unit] == "pressure_unit"
  expect kept[position.pressure_flag] == "pressure_flag"
  expect kept[position.bottle_flag] == "bottle_flag"
}

// Returns the most of the table that's held at once, for one sample with this many measurements.
fn largest_piece(cruise: Str, count: Size) -> Int {
  names = List.filled_by(count, at => ",P{at}").join("")
  (units, row) = (",".repeat(count), ",1".repeat(count))
  input = framed("EXPOCODE,STNNBR,CASTNO,SAMPNO{names}\n,,,{units}\n{cruise},1,1,1{row}")
  print(View {}, exchange.read(input))
  Stdout.write.calls.map(call => call.args.data.size).max() else panic("there are headings")
}

test "a long cruise name isn't held once for each measurement" {
  expect largest_piece("A".repeat(5000), 1000) < 5100
}

// A row has the cruise, a parameter's name and a few bytes more, and the headings have 99 bytes.
test "no more than a row is held at once, however wide the file is" (length: u8, count: u8) {
  cruise = "A".repeat(Int(length) + 1)
  expect largest_piece(cruise, count) <= cruise.size + 99
}
