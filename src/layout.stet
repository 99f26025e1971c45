// Where things are in a bottle file, in terms of its bytes and its line numbers. The reader's
// claims are written in these words. None of this runs, and it shares no code with the reader.
import ./cells { cells_of }

// The line that an editor shows at this number, without its padding or a byte-order mark.
pub spec fn line_at(input: [u8], number: Int) -> [u8] {
  raw = input.parts('\n').get(number - 1) else return []
  (raw.strip_prefix("\u{feff}") else raw).trim()
}

// The numbers of the lines that aren't blank. An index below is a position in this list.
pub spec fn filled_lines(input: [u8]) -> [Int] {
  claim every later in 0..result.size {
    every earlier in 0..later { result[earlier] < result[later] }
  }

  range_list(1, input.parts('\n').size + 1).filter(number => line_at(input, number) != "")
}

pub spec fn filled_line(input: [u8], index: Int) -> [u8] {
  line_at(input, filled_lines(input).get(index) else 0)
}

pub spec fn is_end_marker(line: [u8]) -> Bool {
  line.starts_with("END_DATA") and every at in 8..line.size { line[at] == ',' or line[at] == ' ' }
}

// The index of the first END_DATA, or the number of lines if there's none.
pub spec fn end_index(input: [u8]) -> Int {
  numbers = filled_lines(input)
  numbers.find_where(number => is_end_marker(line_at(input, number))) else numbers.size
}

// The names are on the first line after the stamp that isn't a comment, and the units come next.
pub spec fn names_index(input: [u8]) -> Int { past_comments(input, 1) }

pub spec fn past_comments(input: [u8], from: Int) -> Int {
  decreases filled_lines(input).size - from
  claim from <= result

  is_comment = from < filled_lines(input).size and filled_line(input, from).starts_with("#")
  if is_comment { past_comments(input, from + 1) } else { from }
}

pub spec fn names_on(line: [u8]) -> [Text] { cells_of(line).map(name => in_capitals(name)) }

spec fn in_capitals(name: Text) -> Text {
  if name.size <= Size.max_items() { name.upper_ascii() } else { name }
}

pub spec fn names_of(input: [u8]) -> [Text] { names_on(filled_line(input, names_index(input))) }

pub spec fn units_of(input: [u8]) -> [Text] { cells_of(filled_line(input, names_index(input) + 1)) }

// The numbers of all the lines between the units and END_DATA that aren't blank.
pub spec fn sample_lines(input: [u8]) -> [Int] {
  (first, end) = (names_index(input) + 2, end_index(input))
  if first <= end { filled_lines(input)[first..end] } else { [] }
}
