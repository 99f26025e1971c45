expect split("  A16N,, 1 ,two words\t,") == ["A16N", "", "1", "two words", ""]
expect split("\u{a0}-999.0,-999\u{2003}") == ["-999.0", "-999"]

test "the fill value is missing, however it's written" {
  expect reading(each("-999", "-999.", "-999.0", "-999.0000", "-0999.0", "-9.99E+02", "")) is none
}

test "the fill value is missing, however it's disguised" {
  expect reading(each("\u{2212}999", "-9.99D+02", "\u{200b}-999", "\u{200b} -999.00")) is none
}

test "a cell with nothing to see in it is missing" {
  expect reading(each("\u{200b}", "\u{feff} \u{2060}", "\u{0}")) is none
}

test "a reading in one of those spellings is kept as written" {
  cell = each("\u{2212}1.80", "-9.98D+02", "\u{2212}9999", "\u{200b}999", "- 999", "D", "\u{2013}")
  expect reading(cell) == cell
}

test "a value that only looks like the fill value is a reading" {
  cell = each("999", "999.0", "-99", "-99.9", "-9990", "-9999", "-999.01", "-999.5", "-998.999")
  expect reading(cell) == cell
}

test "a reading keeps its digits" {
  cell = each("0", "-0.000", "34.7000", "0830", "-1.8", "A16N")
  expect reading(cell) == cell
}

test "of the numbers near the fill value, only it is missing" {
  for thousandths in 990_000..1_010_000 {
    cell = "-{thousandths / 1000}.{(thousandths % 1000).zero_pad(3)}"
    expect is_missing(cell) == (thousandths == 999_000)
  }
}

// The claim on is_missing leaves the value of a number to to_float, and this doesn't.
test "any other negative number is a reading" (whole: u16, fraction: u32) {
  cell = each("-{whole}.{fraction}", "-{whole}.{fraction}0", "-0{whole}.{fraction}E+00")
  if whole == 999 and fraction == 0 {
    expect reading(cell) is none
  } else {
    expect reading(cell) == cell
  }
}

test "no longitude or temperature is taken for the fill value" {
  for hundredths in 0..=36_000 {
    cell = "-{hundredths / 100}.{(hundredths % 100).zero_pad(2)}"
    expect reading(cell) == cell
  }
}

const dashes = "-\u{2010}\u{2011}\u{2012}\u{2013}\u{2014}\u{2015}\u{2212}"
const invisibles = "\u{0}\t\r\u{1f}\u{7f}\u{200b}\u{200c}\u{200d}\u{200e}\u{200f}\u{2060}\u{feff}"

fn pick(choices: Str, choice: u8) -> Char {
  choices.char_list()[Int(choice) % choices.char_count()]
}

// Each of `hidden` is a place in the number, and the invisible character to put there.
test "a disguise changes neither whether a cell is missing nor how it's printed" (
  dash: u8,
  exponent: u8,
  hidden: List<(u8, u8)>,
) {
  (number, is_fill) = each(
    ("-999", true),
    ("-999.000", true),
    ("-9.99E+02", true),
    ("-99900E-2", true),
    ("-9.98E+02", false),
    ("-9.99E-02", false),
    ("-9999", false),
    ("-9 99", false),
    ("9.99E+02", false),
  )

  spelled = number.replace("-", "{pick(dashes, dash)}").replace("E", "{pick("EeDd", exponent)}")
  var chars = each(spelled, "\u{2060} {spelled}\u{a0}\u{200b}").char_list()
  for (place, choice) in hidden {
    chars.insert(Int(place) % (chars.size + 1), pick(invisibles, choice))
  }

  cell = Text.from_chars(chars)
  expect reading(cell) == if is_fill { none } else { cell }
}

test "no other character stands for a minus, for an exponent or for nothing" {
  for code in 0..=0xffff {
    char = Char.of(u32(code)) else continue
    is_invisible = code < 0x20 or invisibles.char_list().has(char)
    expect is_missing("{char}999") == dashes.char_list().has(char)
    expect is_missing("-9.99{char}+02") == (char is 'E' | 'e' | 'D' | 'd')
    expect is_missing("-99{char}9") == is_invisible
  }
}
