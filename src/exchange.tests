const head = "BOTTLE,20270106ABC\nEXPOCODE,STNNBR,CASTNO,SAMPNO,PH,PH_FLAG_W\n,,,,TOTAL,\n"

// The rows begin on line 4.
fn with_rows(rows: Str) -> Text { "{head}{rows}\nEND_DATA\n" }

fn outcome(input: [u8]) -> Text {
  file = read(input) catch rejection { return rejection.message() }
  file.samples.all.map(sample => "{sample.line}: {sample.cells.join(" ")}").join("; ")
}

test "comments, padding, blank lines and text after the end are passed over" {
  text = """
    BOTTLE,20270106ABC
    # A comment, with commas
    #END_DATA
    expocode, STNNBR,CASTNO,SAMPNO,  pH
    ,,,, Total

      A,  1, 2, 3,  7.900
    END_DATA,,,,
    BOTTLE, 12 leaked
    #A,1,2,3,8.0
    """
  input = each(text, "\u{feff}{text}", text.replace("\n", "\r\n"))
  expect outcome(input) == "7: A 1 2 3 7.900"
  expect read(input).columns.names == ["EXPOCODE", "STNNBR", "CASTNO", "SAMPNO", "PH"]
  expect read(input).units == ["", "", "", "", "Total"]
}

test "a file may have no samples" { expect read(with_rows("")).samples.all.is_empty() }

test "only the lines that have cells must be UTF-8" {
  latin1: List<u8> = [0xe9]
  rest = with_rows("A,1,1,1,7.9,2").trim_prefix("BOTTLE,20270106ABC")
  expect outcome(concat(["BOTTLE\n#", latin1, rest, latin1])) == "5: A 1 1 1 7.9 2"
  expect outcome(concat([head, latin1, ",1,1,1,7.9,2\nEND_DATA"])) == "line 4: the line isn't UTF-8"
}

test "anything but one bottle file is rejected" {
  expect read(each("", "BOTTLES\n", "# first\n{with_rows("")}", "END_DATA")) fails Rejection {
    line: 1,
    problem: :no_stamp,
  }

  expect read("CTD,20270106ABC\nNUMBER_HEADERS = 2\n") fails Rejection {
    line: 1,
    problem: :ctd_file,
  }

  expect read(with_rows("A,1,1,1,7.9,2") + with_rows("A,2,1,1,7.9,2")) fails Rejection {
    line: 6,
    problem: :second_file,
  }
}

fn stamped(stamp: Str) -> Text {
  with_rows("A,2,1,1,7.9,2").replace("BOTTLE,20270106ABC", stamp)
}

test "two files that are each accepted are rejected when they're joined" {
  first = with_rows("A,1,1,1,7.9,2").trim() + each("\n", "", ",,", "\r\n\n", "\nnotes\n", "\nnotes")
  second = stamped(
    each("BOTTLE", "BOTTLE, 20270106ABC", "BOTTLE ,20270106", "BOTTLE,ABC", "\u{feff} BOTTLE,,,")
  )

  expect read(first).samples.all.size == 1 and read(second).samples.all.size == 1
  expect read(first + second) fails Rejection { .. }
}

table Separator | written: Str {
  comma         | ","
  semicolon     | ";"
  tab           | "\t"
}

table LineEnd | written: Str {
  lf          | "\n"
  cr_lf       | "\r\n"
  cr_cr_lf    | "\r\r\n"
  lf_cr       | "\n\r"
  cr          | "\r"
}

// What a file has after END_DATA.
table Ending   | written: Str {
  line_break   | "\n"
  nothing      | ""
  note         | "\nSee the report\n"
  open_note    | "\nSee the report"
  open_comment | "\n# See the report"
}

type Encoding = utf8 | utf16_le | utf16_be

// A whole bottle file, as a spreadsheet or an editor may have saved it.
data Saved {
  has_pressure: Bool,
  is_lower_case: Bool,
  is_quoted: Bool,
  has_order_mark: Bool,
  separator: Separator,
  line_end: LineEnd,
  ending: Ending,
  encoding: Encoding,
}

// The same file with none of a spreadsheet's changes, though it keeps its line ends.
fn Saved.plain(self) -> Saved {
  Saved { ..self, is_quoted: false, separator: :comma, encoding: :utf8 }
}

fn Saved.text(self, cruise: Str) -> Text {
  var rows: List<Text> = ["SAMPNO,PH,EXPOCODE,CASTNO,STNNBR", ",TOTAL,,,", "1,7.9,{cruise},1,1"]
  if @has_pressure {
    rows = ["CTDPRS,{rows[0]}", "DBAR,{rows[1]}", "5.1,{rows[2]}"]
  }

  if @is_lower_case { rows[0] = rows[0].lower_ascii() }

  quote = if @is_quoted { "\"" } else { "" }
  lines = "BOTTLE,20270106ABC\n# A comment\n{rows.join("\n")}\nEND_DATA".lines().map(line => {
    line.split(',').map(cell => "{quote}{cell}{quote}").join(@separator.written)
  })

  mark = if @has_order_mark { "\u{feff}" } else { "" }
  "{mark}{lines.join("\n")}{@ending.written}".replace("\n", @line_end.written)
}

fn Saved.encoded(self, cruise: Str) -> List<u8> {
  var encoded = List<u8>()
  for char in @text(cruise).char_list() {
    match @encoding {
      :utf8 => encoded.extend("{char}")
      :utf16_le => encoded.put_le16(u16(Int(char)))
      :utf16_be => encoded.put_be16(u16(Int(char)))
    }
  }

  encoded
}

test "two whole files are rejected when they're joined, however they were saved" (
  one: Saved,
  other: Saved,
) {
  if one.line_end != :cr { expect read(one.plain().encoded("A")).samples.all.size == 1 }
  for first in [one.encoded("A"), one.plain().encoded("A")] {
    for second in [other.encoded("B"), other.plain().encoded("B")] {
      expect read(first + second) fails Rejection { .. }
      expect read(second + first) fails Rejection { .. }
    }
  }
}

test "a stamp that's joined to END_DATA doesn't make a sample" {
  first = "BOTTLE\nEXPOCODE,STNNBR,CASTNO,SAMPNO,A,B,C,D\n,,,,U,U,U,U\nX,1,1,1,5,6,7,8\nEND_DATA"
  second = "BOTTLE,20270106,AB,CD,,,,\nA,B,C,D,EXPOCODE,STNNBR,CASTNO,SAMPNO\nU,U,U,U,,,,\n"
    + "5,6,7,8,X,1,1,1\nEND_DATA\n"

  expect read(first).samples.all.size == 1 and read(second).samples.all.size == 1
  expect read(first + second) fails Rejection { line: 5, problem: :text_on_end_marker }
}

test "a second file is named by its stamp, even if it's cut short" {
  first = with_rows("A,1,1,1,7.9,2")
  second = stamped(each("BOTTLE", "BOTTLE,,,", "BOTTLE, 20270106ABC", "BOTTLE ,20270106ABC"))
  expect read(first + each(second, second.replace("END_DATA", ""))) fails Rejection {
    line: 6,
    problem: :second_file,
  }
}

test "a second file that's cut short is noticed, even if its stamp isn't" {
  first = with_rows("A,1,1,1,7.9,2")
  joined = each(first + stamped("BOTTLE,ABC"), "{first}notes{stamped("BOTTLE,20270106ABC")}")
  expect read(joined.trim_suffix("END_DATA\n")) fails Rejection { line: 7, problem: :second_file }
}

test "free text may mention the columns" {
  text = each(
    "# See EXPOCODE, STNNBR, CASTNO and SAMPNO",
    "See EXPOCODE, STNNBR,\nCASTNO and SAMPNO",
    "STNNBR,CASTNO,SAMPNO\n1,1,1",
    "#,EXPOCODE,STNNBR,CASTNO,SAMPNO",
  )
  expect outcome(with_rows("A,1,1,1,7.9,2") + text) == "4: A 1 1 1 7.9 2"
}

test "a line below END_DATA with all four identity names is a second file, unless it's set aside" {
  latin1: List<u8> = [0xe9]
  finished = with_rows("A,1,1,1,7.9,2")
  text = each(
    "See EXPOCODE, STNNBR, CASTNO and SAMPNO",
    "xsampnocastnoStnnbrexpocodes",
    "EXPO\u{0}\u{0}CODE STNNBR CASTNO SAMPNO # a note",
    `"EXPOCODE","STNNBR","CASTNO","SAMPNO","PH","PH_FLAG_W"`,
  )

  line = each(copy text.bytes, concat([latin1, text]))
  expect read(concat([finished, line])) fails Rejection { line: 6, problem: :second_file }
  expect read(concat([finished, " #", line])) succeeds
}

test "three of the identity names don't make a second file" {
  note = "EXPOCODE;STNNBR;CASTNO;SAMPNO".replace(columns.identity_names[each(0..4)], "")
  expect read(with_rows("A,1,1,1,7.9,2") + note) succeeds
}

fn appended_on(line: Int) -> Text {
  "line {line}: this looks like a sample after END_DATA, "
    + "so move it above END_DATA, or set it aside with a leading #"
}

test "a sample that's added below END_DATA rejects the file" {
  row = each("A,1,1,2,268.0,2", "A,1,1,1,7.9,2", " A , 1,1,2,,\r")
  expect outcome(with_rows("A,1,1,1,7.9,2") + "Added later:\n{row}\n") == appended_on(7)
}

test "an added sample is noticed even if it couldn't have been read" {
  latin1: List<u8> = [0xe9]
  finished = with_rows("A,1,1,1,7.9,2")
  row = each(`"A",1,1,2,"7.8",2`, "A,-999,1,2,7.8,2", "A,1,1,2,7.8,good")
  expect outcome(finished + row) == appended_on(6)
  expect outcome(concat([finished, latin1, ",1,1,2,7.8,2"])) == appended_on(6)
  expect outcome(concat([finished, "A,1,1,2,", latin1, ",2"])) == appended_on(6)
}

test "a line below END_DATA is judged by its identity cells, wherever those are" {
  finished = "BOTTLE\nPH,SAMPNO,CASTNO,DATE,STNNBR,EXPOCODE\n,,,,,\nEND_DATA\n"
  expect outcome(finished + ",1,1,,1,A") == appended_on(5)

  var row: List<Text> = ["7.9", "1", "1", "20270106", "1", "A"]
  row[each(1, 2, 4, 5)] = ""
  expect read(finished + row.join(",")) succeeds
}

test "padded notes, rows of commas and samples that are set aside may follow END_DATA" {
  text = each(
    ",,,,,\nSee the cruise report,,,,,\n#A,1,1,2,268.0,2\nA,1,1,2\n",
    "A,1,1,2,7.8,2,",
    "A,1,\u{a0},2,7.8,2",
    "  # A,1,1,2,7.8,2",
  )

  expect outcome("{head}A,1,1,1,7.9,2\nEND_DATA,,,,,\n{text}") == "4: A 1 1 1 7.9 2"
}

test "samples can't be lost behind an early END_DATA" {
  expect outcome(with_rows("A,1,1,1,7.9,2\nEND_DATA\nA,1,1,2,7.8,2")) == appended_on(6)
  expect outcome(with_rows("A,1,1,1,7.9,2\nEND_DATA\nA,1,1,2"))
    == "line 7: a second END_DATA suggests joined files, so read each one by itself"
  expect outcome(with_rows("A,1,1,1,7.9,2\nEND_DATA")) == "4: A 1 1 1 7.9 2"
}

test "a file that's cut short anywhere is rejected" {
  whole = with_rows("A,1,1,1,7.9,2\nA,1,1,2,7.8,2").trim()
  expect read(whole[..each(0..whole.size)]) fails Rejection { .. }
  expect read("{head}A,1,1,1,7.9,2\n") fails Rejection { line: 4, problem: :no_end_marker }
}

const returns_alone =
  "line 1: the file's lines end in carriage returns alone, " + "but LF or CR LF is needed"

test "a file whose lines end in carriage returns alone is told so" {
  stamp = each("BOTTLE,20270106ABC", "BOTTLE", "\u{feff}BOTTLE", "CTD,20270106ABC", "")
  expect outcome(stamped(stamp).replace("\n", "\r")) == returns_alone
}

test "a carriage return with text on both sides is named on any line" {
  text = stamped("BOTTLE,20270106ABC\n\n# A comment") + "Notes\n# More"
  var lines = text.lines().map(line => copy line)
  expect read(lines.join("\n")) succeeds

  at = each(0..lines.size)
  lines[at] += each("!\r!", "! \r\r\u{0}\t!\r", "\u{a0}\r\u{7f}")
  expect read(lines.join(each("\n", "\r\r\n"))) fails Rejection {
    line: at + 1,
    problem: :return_inside_line,
  }
}

test "the first such carriage return comes before any other fault" {
  expect read("CTD\n\r\na\rb\nc\rd") fails Rejection { line: 3, problem: :return_inside_line }
}

test "a byte-order mark is text beside a carriage return" {
  expect read("\u{feff}\r{with_rows("")}") fails Rejection { line: 1, problem: :return_inside_line }
}

test "carriage returns at either end of a line are accepted" {
  text = with_rows("A,1,1,1,7.9,2") + "\u{0}\rNotes\r\u{1a}\n"
  expect outcome(text.replace("\n", each("\r\r\n", "\n\r", " \r \n \r "))) == "4: A 1 1 1 7.9 2"
}

test "the names and the units are both required" {
  names = "BOTTLE\nEXPOCODE,STNNBR,CASTNO,SAMPNO\n"
  expect read("BOTTLE\n# nothing\nEND_DATA") fails Rejection { line: 3, problem: :no_header }
  expect read("{names}END_DATA") fails Rejection { line: 3, problem: :no_header }
  expect read("{names}A,1,1,1\nEND_DATA") fails Rejection { line: 3, problem: :no_units }
  expect outcome("{names},,\nEND_DATA") == "line 3: expected 4 cells, but found 3"
  expect outcome("BOTTLE\nEXPOCODE,STNNBR,CASTNO\n,,\nEND_DATA")
    == "line 2: there is no SAMPNO column, which is needed to identify samples"
}

fn with_two_flags(line: Str) -> Text {
  "BOTTLE\nBTLNBR_FLAG_W,PH_FLAG_W,BTLNBR,PH,EXPOCODE,STNNBR,CASTNO,SAMPNO\n{line}\nEND_DATA\n"
}

test "the first flag with a unit is named, and spaces aren't a unit" {
  expect outcome(with_two_flags("CODE,TOTAL,,,,,,"))
    == "line 3: a flag has no unit, but CODE is under BTLNBR_FLAG_W"
  expect read(with_two_flags("\u{a0}, \t ,,TOTAL,,,,")) succeeds
}

test "a file with no units is told so, though its first sample has flags" {
  expect read(with_two_flags("2,2,1,7.9,A,1,1,1")) fails Rejection { line: 3, problem: :no_units }
}

// The units are on line 3.
fn with_bact_first(lines: [u8]) -> List<u8> {
  concat(["BOTTLE,20270106ABC\nBACT,EXPOCODE,STNNBR,CASTNO,SAMPNO\n", lines, "\nEND_DATA\n"])
}

test "the first unit may start with #" {
  input = with_bact_first(each("#/ML,,,,", " #/ML , ,,\u{a0},\r") + "\n5000,A,1,1,1")
  expect outcome(input) == "4: 5000 A 1 1 1"
  expect read(input).units == ["#/ML", "", "", "", ""]
}

test "such a row of units has the faults that it would have in another order" {
  latin1: List<u8> = [0xb5]
  expect outcome(with_bact_first(concat(["#/", latin1, "L,,,,"]))) == "line 3: the line isn't UTF-8"
}

test "any other line that starts with # below the names is a late comment" {
  expect read(
    with_bact_first(each("# note", "#/ML,,,", "#/ML,,,,,", "#6000,A,1,1,2", "#/ML,,,,1"))
  ) fails Rejection { line: 3, problem: :late_comment }
  expect read(with_bact_first("#/ML,,,,\n" + each("#/ML,,,,", "#6000,A,1,1,2"))) fails Rejection {
    line: 4,
    problem: :late_comment,
  }

  expect read(with_bact_first("#/ML,,,,\n5000,A,1,1,1\n#6000,A,1,1,2")) fails Rejection {
    line: 5,
    problem: :late_comment,
  }

  expect read(with_rows("").replace(",,,,TOTAL", "#,,,,TOTAL")) fails Rejection {
    line: 3,
    problem: :late_comment,
  }
}

test "a padded comment never passes for the units of a file that has its own" {
  expect read(
    with_bact_first("# note,,,,\n{each("#/ML", "CELLS/ML", "")},,,,\n5000,A,1,1,1")
  ) fails Rejection { .. }
}

test "a row that doesn't line up with the names is rejected" {
  expect outcome(with_rows("A,1,1,1,7.9")) == "line 4: expected 6 cells, but found 5"
  expect outcome(with_rows("A,1,1,1,7,9,2")) == "line 4: expected 6 cells, but found 7"
  expect outcome(with_rows("A,1,1,1,2,7.9")) == "line 4: PH_FLAG_W should be one digit, but is 7.9"
  expect read(with_rows("#A,1,1,1,7.9,2")) fails Rejection { line: 4, problem: :late_comment }
}

test "a fill value in quotes isn't taken for a reading" {
  expect read(with_rows(`A,1,1,1,"-999",9`)) fails Rejection { line: 4, problem: :quoted_cell }
}

test "a sample needs its whole identity" {
  at = each(0..4)
  var row: List<Text> = ["A", "1", "1", "1", "7.9", "2"]
  row[at] = each("", "-999", "-999.0", "\u{2212}999", "-9.99D+02", "\u{200b}")
  expect outcome(with_rows(row.join(",")))
    == "line 4: {columns.identity_names[at]} is missing, so the sample can't be identified"
}

test "a duplicate's lines are counted as an editor counts them" {
  expect outcome(with_rows("A,7,1,3,7.9,2\n\nA,7,1,4,7.9,2\n A , 007,1,3,8.1,3"))
    == "line 7: duplicate sample on lines 4 and 7: cruise A, station 7, cast 1, sample 3"
}

fn with_names(names: Str) -> Text { with_rows("").replace("PH,PH_FLAG_W", names) }

test "a rejection says what's wrong, and on which line" {
  expect outcome("\nCTD") == "line 2: this is a CTD profile, and only bottle files are supported"
  expect outcome(with_rows("") + "BOTTLE")
    == "line 6: another bottle file begins after END_DATA, so read each one by itself, "
      + "or if this is a note, set it aside with a leading #"
  expect outcome(with_rows("").trim() + "BOTTLE")
    == "line 5: END_DATA has more text on its line, as if another file were joined to it"
  expect outcome("BOTTLE\nEND_DATA")
    == "line 2: expected rows of column names and units before END_DATA"
  expect outcome(with_rows("").replace(",,,,TOTAL", ",,,1,TOTAL"))
    == "line 3: expected the row of units, which is blank under EXPOCODE, STNNBR, CASTNO and SAMPNO"
  expect outcome(with_rows("# late")) == "line 4: comments have to come before the column names"
  expect outcome(with_rows(`"A",1,1,1,7.9,2`))
    == "line 4: a cell is in quotes, which WHP-Exchange doesn't use"
  expect outcome(with_names("PH,ph")) == "line 2: more than one column is named PH"
  expect outcome(with_names("PH,PH_FLAG_I"))
    == "line 2: PH_FLAG_I isn't supported: only _FLAG_W flags are"
}

table Word    | written: Str  | is_flag: Bool {
  flag        | "FLAG"        | true
  flags       | "flags"       | true
  flag_w      | "FlagW"       | true
  oxygen      | "OXYGEN"      | false
  w           | "W"           | false
  dinoflag    | "DINOFLAG"    | false
  flagellates | "FLAGELLATES" | false
  flags_w     | "FLAGSW"      | false
}

table Gap    | written: Str {
  underscore | "_"
  space      | " "
  digit      | "2"
  bracket    | "["
  accent     | "\u{e9}"
  zero_width | "\u{200b}"
}

test "a column is a measurement exactly when none of its words calls it a flag" (
  words: List<(Word, Gap)>,
  last: Word,
) {
  // A long name nearly always has such a word, so its endings are tried too.
  for from in 0..=words.size {
    name = words[from..].map(((word, gap)) => "{word.written}{gap.written}").join("") + last.written
    input = with_names("PH,{name}")
    if last.is_flag or words[from..].any(((word, _)) => word.is_flag) {
      expect read(input) fails Rejection { line: 2, problem: :bad_columns(_) }
    } else {
      expect read(input).columns.measured().size == 2
    }
  }
}

test "damaged input is read or rejected, and never panics" (position: u16, new_byte: u8) {
  var input = copy with_rows("A,1,1,1,7.9,2\nA,1,1,2,-999.0,9").bytes
  input[Int(position) % input.size] = new_byte
  _ = outcome(input)
}
