// Makes the small bottle files that the tests read.
const usual_stamp = "BOTTLE,20270106ABC"

// A file with any lines between its stamp and its END_DATA. They begin on line 2.
pub fn framed(lines: Str, stamp: Str = usual_stamp) -> Text { "{stamp}\n{lines}\nEND_DATA\n" }

// A file whose names, units and rows are given without their identity. `cast` is the cruise,
// station and cast of all its samples, which count from 1.
pub fn file_of(names: Str, units: Str, rows: [Str], cast: Str = "A,1,1") -> Text {
  var lines = "EXPOCODE,STNNBR,CASTNO,SAMPNO,{names}\n,,,,{units}"
  for at, row in rows { lines += "\n{cast},{at + 1},{row}" }
  framed(lines)
}

pub const ph_names = "EXPOCODE,STNNBR,CASTNO,SAMPNO,PH,PH_FLAG_W"

// A file with those names, whose rows are given whole. They begin on line 4.
pub fn ph_file(rows: Str, stamp: Str = usual_stamp) -> Text {
  framed("{ph_names}\n,,,,TOTAL,\n{rows}", stamp)
}

// The text as an older program would save it, so that a letter with an accent isn't valid UTF-8.
pub fn in_latin1(text: Str) -> List<u8> { text.char_list().map(char => u8(Int(char))) }
