import ./bottle_files { file_of, framed, in_latin1, ph_file, ph_names }

fn outcome(input: [u8]) -> Text {
  file = read(input) catch rejection { return rejection.message() }
  file.samples.all.map(sample => "{sample.line}: {sample.cells.join(" ")}").join("; ")
}

test "comments, padding, blank lines and text after the end are passed over" {
  text = """
    BOTTLE,20270106ABC
    # A comment, with commas
    #END_DATA
    expocode, STNNBR,CASTNO,SAMPNO,  pH
    ,,,, Total

      A,  1, 2, 3,  7.900
    END_DATA,,,,
    BOTTLE, 12 leaked
    #A,1,2,3,8.0
    """
  input = each(text, "\u{feff}{text}", text.replace("\n", "\r\n"))
  expect outcome(input) == "7: A 1 2 3 7.900"
  expect read(input).columns.names == ["EXPOCODE", "STNNBR", "CASTNO", "SAMPNO", "PH"]
  expect read(input).units == ["", "", "", "", "Total"]
}

test "a file may have no samples" { expect read(ph_file("")).samples.all.is_empty() }

test "only the lines that have cells must be UTF-8" {
  commented = ph_file("A,1,1,1,7.9,2", stamp: "BOTTLE\n#\u{e9}") + "\u{e9}"
  expect outcome(in_latin1(commented)) == "5: A 1 1 1 7.9 2"
  expect outcome(in_latin1(ph_file("\u{e9},1,1,1,7.9,2"))) == "line 4: the line isn't UTF-8"
}

test "anything but one bottle file is rejected" {
  expect read(each("", "BOTTLES\n", "# first\n{ph_file("")}", "END_DATA")) fails Rejection {
    line: 1,
    problem: :no_stamp,
  }

  expect read("CTD,20270106ABC\nNUMBER_HEADERS = 2\n") fails Rejection {
    line: 1,
    problem: :ctd_file,
  }

  expect read(ph_file("A,1,1,1,7.9,2") + ph_file("A,2,1,1,7.9,2")) fails Rejection {
    line: 6,
    problem: :second_file,
  }
}

const other_sample = "A,2,1,1,7.9,2"

test "two files that are each accepted are rejected when they're joined" {
  first = ph_file("A,1,1,1,7.9,2").trim() + each("\n", "", ",,", "\r\n\n", "\nnotes\n", "\nnotes")
  stamp =
    each("BOTTLE", "BOTTLE, 20270106ABC", "BOTTLE ,20270106", "BOTTLE,ABC", "\u{feff} BOTTLE,,,")
  second = ph_file(other_sample, stamp)
  expect read(first).samples.all.size == 1 and read(second).samples.all.size == 1
  expect read(first + second) fails Rejection { .. }
}

table Separator | written: Str {
  comma         | ","
  semicolon     | ";"
  tab           | "\t"
}

table LineEnd | written: Str {
  lf          | "\n"
  cr_lf       | "\r\n"
  cr_cr_lf    | "\r\r\n"
  lf_cr       | "\n\r"
  cr          | "\r"
}

// What a file has after END_DATA.
table Ending   | written: Str {
  line_break   | "\n"
  nothing      | ""
  note         | "\nSee the report\n"
  open_note    | "\nSee the report"
  open_comment | "\n# See the report"
}

type Encoding = utf8 | utf16_le | utf16_be

// A whole bottle file, as a spreadsheet or an editor may have saved it.
data Saved {
  has_pressure: Bool,
  is_lower_case: Bool,
  is_quoted: Bool,
  has_order_mark: Bool,
  separator: Separator,
  line_end: LineEnd,
  ending: Ending,
  encoding: Encoding,
}

// The same file with none of a spreadsheet's changes, though it keeps its line ends.
fn Saved.plain(self) -> Saved {
  Saved { ..self, is_quoted: false, separator: :comma, encoding: :utf8 }
}

fn Saved.text(self, cruise: Str) -> Text {
  var rows: List<Text> = ["SAMPNO,PH,EXPOCODE,CASTNO,STNNBR", ",TOTAL,,,", "1,7.9,{cruise},1,1"]
  if @has_pressure {
    rows = ["CTDPRS,{rows[0]}", "DBAR,{rows[1]}", "5.1,{rows[2]}"]
  }

  if @is_lower_case { rows[0] = rows[0].lower_ascii() }

  quote = if @is_quoted { "\"" } else { "" }
  lines = "BOTTLE,20270106ABC\n# A comment\n{rows.join("\n")}\nEND_DATA".lines().map(line => {
    line.split(',').map(cell => "{quote}{cell}{quote}").join(@separator.written)
  })

  mark = if @has_order_mark { "\u{feff}" } else { "" }
  "{mark}{lines.join("\n")}{@ending.written}".replace("\n", @line_end.written)
}

fn Saved.encoded(self, cruise: Str) -> List<u8> {
  var encoded = List<u8>()
  for char in @text(cruise).char_list() {
    match @encoding {
      :utf8 => encoded.extend("{char}")
      :utf16_le => encoded.put_le16(u16(Int(char)))
      :utf16_be => encoded.put_be16(u16(Int(char)))
    }
  }

  encoded
}

test "two whole files are rejected when they're joined, however they were saved" (
  one: Saved,
  other: Saved,
) {
  if one.line_end != :cr { expect read(one.plain().encoded("A")).samples.all.size == 1 }
  for first in [one.encoded("A"), one.plain().encoded("A")] {
    for second in [other.encoded("B"), other.plain().encoded("B")] {
      expect read(first + second) fails Rejection { .. }
      expect read(second + first) fails Rejection { .. }
    }
  }
}

test "a stamp that's joined to END_DATA doesn't make a sample" {
  first = "BOTTLE\nEXPOCODE,STNNBR,CASTNO,SAMPNO,A,B,C,D\n,,,,U,U,U,U\nX,1,1,1,5,6,7,8\nEND_DATA"
  second = "BOTTLE,20270106,AB,CD,,,,\nA,B,C,D,EXPOCODE,STNNBR,CASTNO,SAMPNO\nU,U,U,U,,,,\n"
    + "5,6,7,8,X,1,1,1\nEND_DATA\n"

  expect read(first).samples.all.size == 1 and read(second).samples.all.size == 1
  expect read(first + second) fails Rejection { line: 5, problem: :text_on_end_marker }
}

test "a second file is named by its stamp, even if it's cut short" {
  first = ph_file("A,1,1,1,7.9,2")
  stamp = each("BOTTLE", "BOTTLE,,,", "BOTTLE, 20270106ABC", "BOTTLE ,20270106ABC")
  second = ph_file(other_sample, stamp)
  expect read(first + each(second, second.replace("END_DATA", ""))) fails Rejection {
    line: 6,
    problem: :second_file,
  }
}

test "a second file that's cut short is noticed, even if its stamp isn't" {
  first = ph_file("A,1,1,1,7.9,2")
  joined =
    each(first + ph_file(other_sample, stamp: "BOTTLE,ABC"), "{first}notes{ph_file(other_sample)}")
  expect read(joined.trim_suffix("END_DATA\n")) fails Rejection { line: 7, problem: :second_file }
}

test "free text may mention the columns" {
  text = each(
    "# See EXPOCODE, STNNBR, CASTNO and SAMPNO",
    "See EXPOCODE, STNNBR,\nCASTNO and SAMPNO",
    "STNNBR,CASTNO,SAMPNO\n1,1,1",
    "#,EXPOCODE,STNNBR,CASTNO,SAMPNO",
  )
  expect outcome(ph_file("A,1,1,1,7.9,2") + text) == "4: A 1 1 1 7.9 2"
}

test "a line below END_DATA with all four identity names is a second file, unless it's set aside" {
  finished = ph_file("A,1,1,1,7.9,2")
  text = each(
    "See EXPOCODE, STNNBR, CASTNO and SAMPNO",
    "xsampnocastnoStnnbrexpocodes",
    "EXPO\u{0}\u{0}CODE STNNBR CASTNO SAMPNO # a note",
    `"EXPOCODE","STNNBR","CASTNO","SAMPNO","PH","PH_FLAG_W"`,
  )

  line = each(copy text.bytes, in_latin1("\u{e9}{text}"))
  expect read(concat([finished, line])) fails Rejection { line: 6, problem: :second_file }
  expect read(concat([finished, " #", line])) succeeds
}

test "three of the identity names don't make a second file" {
  note = "EXPOCODE;STNNBR;CASTNO;SAMPNO".replace(columns.identity_names[each(0..4)], "")
  expect read(ph_file("A,1,1,1,7.9,2") + note) succeeds
}

fn appended_on(line: Int) -> Text {
  "line {line}: this looks like a sample after END_DATA, "
    + "so move it above END_DATA, or set it aside with a leading #"
}

test "a sample that's added below END_DATA rejects the file" {
  row = each("A,1,1,2,268.0,2", "A,1,1,1,7.9,2", " A , 1,1,2,,\r")
  expect outcome(ph_file("A,1,1,1,7.9,2") + "Added later:\n{row}\n") == appended_on(7)
}

test "an added sample is noticed even if it couldn't have been read" {
  finished = ph_file("A,1,1,1,7.9,2")
  row = each(`"A",1,1,2,"7.8",2`, "A,-999,1,2,7.8,2", "A,1,1,2,7.8,good")
  expect outcome(finished + row) == appended_on(6)
  expect outcome(in_latin1("{finished}\u{e9},1,1,2,7.8,2")) == appended_on(6)
  expect outcome(in_latin1("{finished}A,1,1,2,\u{e9},2")) == appended_on(6)
}

test "a line below END_DATA is judged by its identity cells, wherever those are" {
  finished = framed("PH,SAMPNO,CASTNO,DATE,STNNBR,EXPOCODE\n,,,,,")
  expect outcome(finished + ",1,1,,1,A") == appended_on(5)

  var row: List<Text> = ["7.9", "1", "1", "20270106", "1", "A"]
  row[each(1, 2, 4, 5)] = ""
  expect read(finished + row.join(",")) succeeds
}

test "padded notes, rows of commas and samples that are set aside may follow END_DATA" {
  text = each(
    ",,,,,\nSee the cruise report,,,,,\n#A,1,1,2,268.0,2\nA,1,1,2\n",
    "A,1,1,2,7.8,2,",
    "A,1,\u{a0},2,7.8,2",
    "  # A,1,1,2,7.8,2",
  )

  expect outcome(ph_file("A,1,1,1,7.9,2").trim() + ",,,,,\n{text}") == "4: A 1 1 1 7.9 2"
}

test "samples can't be lost behind an early END_DATA" {
  expect outcome(ph_file("A,1,1,1,7.9,2\nEND_DATA\nA,1,1,2,7.8,2")) == appended_on(6)
  expect outcome(ph_file("A,1,1,1,7.9,2\nEND_DATA\nA,1,1,2"))
    == "line 7: a second END_DATA suggests joined files, so read each one by itself"
  expect outcome(ph_file("A,1,1,1,7.9,2\nEND_DATA")) == "4: A 1 1 1 7.9 2"
}

test "a file that's cut short anywhere is rejected" {
  whole = ph_file("A,1,1,1,7.9,2\nA,1,1,2,7.8,2").trim()
  expect read(whole[..each(0..whole.size)]) fails Rejection { .. }

  unfinished = ph_file("A,1,1,1,7.9,2").trim_suffix("END_DATA\n")
  expect read(unfinished) fails Rejection { line: 4, problem: :no_end_marker }
}

const returns_alone =
  "line 1: the file's lines end in carriage returns alone, " + "but LF or CR LF is needed"

test "a file whose lines end in carriage returns alone is told so" {
  stamp = each("BOTTLE,20270106ABC", "BOTTLE", "\u{feff}BOTTLE", "CTD,20270106ABC", "")
  expect outcome(ph_file(other_sample, stamp).replace("\n", "\r")) == returns_alone
}

test "a carriage return with text on both sides is named on any line" {
  text = ph_file(other_sample, stamp: "BOTTLE,20270106ABC\n\n# A comment") + "Notes\n# More"
  var lines = text.lines().map(line => copy line)
  expect read(lines.join("\n")) succeeds

  at = each(0..lines.size)
  lines[at] += each("!\r!", "! \r\r\u{0}\t!\r", "\u{a0}\r\u{7f}")
  expect read(lines.join(each("\n", "\r\r\n"))) fails Rejection {
    line: at + 1,
    problem: :return_inside_line,
  }
}

test "the first such carriage return comes before any other fault" {
  expect read("CTD\n\r\na\rb\nc\rd") fails Rejection { line: 3, problem: :return_inside_line }
}

test "a byte-order mark is text beside a carriage return" {
  expect read("\u{feff}\r{ph_file("")}") fails Rejection { line: 1, problem: :return_inside_line }
}

test "carriage returns at either end of a line are accepted" {
  text = ph_file("A,1,1,1,7.9,2") + "\u{0}\rNotes\r\u{1a}\n"
  expect outcome(text.replace("\n", each("\r\r\n", "\n\r", " \r \n \r "))) == "4: A 1 1 1 7.9 2"
}

test "the names and the units are both required" {
  names = "BOTTLE\nEXPOCODE,STNNBR,CASTNO,SAMPNO\n"
  expect read("BOTTLE\n# nothing\nEND_DATA") fails Rejection { line: 3, problem: :no_header }
  expect read("{names}END_DATA") fails Rejection { line: 3, problem: :no_header }
  expect read("{names}A,1,1,1\nEND_DATA") fails Rejection { line: 3, problem: :no_units }
  expect outcome("{names},,\nEND_DATA") == "line 3: expected 4 cells, but found 3"
  expect outcome("BOTTLE\nEXPOCODE,STNNBR,CASTNO\n,,\nEND_DATA")
    == "line 2: there is no SAMPNO column, which is needed to identify samples"
}

const two_flags = "BTLNBR_FLAG_W,PH_FLAG_W,BTLNBR,PH,EXPOCODE,STNNBR,CASTNO,SAMPNO"

test "the first flag with a unit is named, and spaces aren't a unit" {
  expect outcome(framed("{two_flags}\nCODE,TOTAL,,,,,,"))
    == "line 3: a flag has no unit, but CODE is under BTLNBR_FLAG_W"
  expect read(framed("{two_flags}\n\u{a0}, \t ,,TOTAL,,,,")) succeeds
}

test "a file with no units is told so, though its first sample has flags" {
  expect read(framed("{two_flags}\n2,2,1,7.9,A,1,1,1")) fails Rejection {
    line: 3,
    problem: :no_units,
  }
}

const bact_first = "BACT,EXPOCODE,STNNBR,CASTNO,SAMPNO"

test "the first unit may start with #" {
  units = each("#/ML,,,,", " #/ML , ,,\u{a0},\r")
  input = framed("{bact_first}\n{units}\n5000,A,1,1,1")
  expect outcome(input) == "4: 5000 A 1 1 1"
  expect read(input).units == ["#/ML", "", "", "", ""]
}

test "such a row of units has the faults that it would have in another order" {
  input = in_latin1(framed("{bact_first}\n#/\u{b5}L,,,,"))
  expect outcome(input) == "line 3: the line isn't UTF-8"
}

test "any other line that starts with # below the names is a late comment" {
  for text in ["# note", "#/ML,,,", "#/ML,,,,,", "#6000,A,1,1,2", "#/ML,,,,1"] {
    expect_late_comment("{bact_first}\n{text}", line: 3)
  }

  for text in ["#/ML,,,,", "#6000,A,1,1,2"] {
    expect_late_comment("{bact_first}\n#/ML,,,,\n{text}", line: 4)
  }

  expect_late_comment("{bact_first}\n#/ML,,,,\n5000,A,1,1,1\n#6000,A,1,1,2", line: 5)
  expect_late_comment("{ph_names}\n#,,,,TOTAL,", line: 3)
}

fn expect_late_comment(lines: Str, line: Int) {
  expect read(framed(lines)) fails Rejection { line: line, problem: :late_comment }
}

test "a padded comment never passes for the units of a file that has its own" {
  unit = each("#/ML", "CELLS/ML", "")
  expect read(framed("{bact_first}\n# note,,,,\n{unit},,,,\n5000,A,1,1,1")) fails Rejection { .. }
}

test "a row that doesn't line up with the names is rejected" {
  expect outcome(ph_file("A,1,1,1,7.9")) == "line 4: expected 6 cells, but found 5"
  expect outcome(ph_file("A,1,1,1,7,9,2")) == "line 4: expected 6 cells, but found 7"
  expect outcome(ph_file("A,1,1,1,2,7.9")) == "line 4: PH_FLAG_W should be one digit, but is 7.9"
  expect read(ph_file("#A,1,1,1,7.9,2")) fails Rejection { line: 4, problem: :late_comment }
}

test "a fill value in quotes isn't taken for a reading" {
  expect read(ph_file(`A,1,1,1,"-999",9`)) fails Rejection { line: 4, problem: :quoted_cell }
}

test "a sample needs its whole identity" {
  at = each(0..4)
  var row: List<Text> = ["A", "1", "1", "1", "7.9", "2"]
  row[at] = each("", "-999", "-999.0", "\u{2212}999", "-9.99D+02", "\u{200b}")
  expect outcome(ph_file(row.join(",")))
    == "line 4: {columns.identity_names[at]} is missing, so the sample can't be identified"
}

test "a duplicate's lines are counted as an editor counts them" {
  expect outcome(ph_file("A,7,1,3,7.9,2\n\nA,7,1,4,7.9,2\n A , 007,1,3,8.1,3"))
    == "line 7: duplicate sample on lines 4 and 7: cruise A, station 7, cast 1, sample 3"
}

test "a rejection says what's wrong, and on which line" {
  expect outcome("\nCTD") == "line 2: this is a CTD profile, and only bottle files are supported"
  expect outcome(ph_file("") + "BOTTLE")
    == "line 6: another bottle file begins after END_DATA, so read each one by itself, "
      + "or if this is a note, set it aside with a leading #"
  expect outcome(ph_file("").trim() + "BOTTLE")
    == "line 5: END_DATA has more text on its line, as if another file were joined to it"
  expect outcome("BOTTLE\nEND_DATA")
    == "line 2: expected rows of column names and units before END_DATA"
  expect outcome(framed("{ph_names}\n,,,1,TOTAL,"))
    == "line 3: expected the row of units, which is blank under EXPOCODE, STNNBR, CASTNO and SAMPNO"
  expect outcome(ph_file("# late")) == "line 4: comments have to come before the column names"
  expect outcome(ph_file(`"A",1,1,1,7.9,2`))
    == "line 4: a cell is in quotes, which WHP-Exchange doesn't use"
  expect outcome(file_of("PH,ph", "TOTAL,", [])) == "line 2: more than one column is named PH"
  expect outcome(file_of("PH,PH_FLAG_I", "TOTAL,", []))
    == "line 2: PH_FLAG_I isn't supported: only _FLAG_W flags are"
}

table Word    | written: Str  | is_flag: Bool {
  flag        | "FLAG"        | true
  flags       | "flags"       | true
  flag_w      | "FlagW"       | true
  oxygen      | "OXYGEN"      | false
  w           | "W"           | false
  dinoflag    | "DINOFLAG"    | false
  flagellates | "FLAGELLATES" | false
  flags_w     | "FLAGSW"      | false
}

table Gap    | written: Str {
  underscore | "_"
  space      | " "
  digit      | "2"
  bracket    | "["
  accent     | "\u{e9}"
  zero_width | "\u{200b}"
}

test "a column is a measurement exactly when none of its words calls it a flag" (
  words: List<(Word, Gap)>,
  last: Word,
) {
  // A long name nearly always has such a word, so its endings are tried too.
  for from in 0..=words.size {
    name = words[from..].map(((word, gap)) => "{word.written}{gap.written}").join("") + last.written
    input = file_of("PH,{name}", "TOTAL,", [])
    if last.is_flag or words[from..].any(((word, _)) => word.is_flag) {
      expect read(input) fails Rejection { line: 2, problem: :bad_columns(_) }
    } else {
      expect read(input).columns.measured().size == 2
    }
  }
}

test "damaged input is read or rejected, and never panics" (position: u16, new_byte: u8) {
  var input = copy ph_file("A,1,1,1,7.9,2\nA,1,1,2,-999.0,9").bytes
  input[Int(position) % input.size] = new_byte
  _ = outcome(input)
}
