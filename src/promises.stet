// The harms that the reader must never do, worded without looking at how it works.
import ./cells { cells_of }
import ./columns { cell_under }
import ./exchange { Rejection }
import ./layout { filled_line, filled_lines, line_at }
import ./samples { unpadded }

// These are two lines of data with the same cruise, station, cast and sample number.
spec fn is_repeat(input: [u8], first: Int, second: Int) -> Bool {
  (names, numbers) = (layout.names_of(input), layout.sample_lines(input))
  (one, other) = (cells_of(line_at(input, first)), cells_of(line_at(input, second)))
  first < second
    and numbers.has(first)
    and numbers.has(second)
    and cell_under("EXPOCODE", names, one) == cell_under("EXPOCODE", names, other)
    and unpadded(cell_under("STNNBR", names, one)) == unpadded(cell_under("STNNBR", names, other))
    and unpadded(cell_under("CASTNO", names, one)) == unpadded(cell_under("CASTNO", names, other))
    and unpadded(cell_under("SAMPNO", names, one)) == unpadded(cell_under("SAMPNO", names, other))
}

pub proof fn a_repeat_is_never_accepted(input: [u8], first: Int, second: Int) {
  require is_repeat(input, first, second)
  claim not exchange.read(input) succeeds

  if exchange.read(input) returns file {
    numbers = layout.sample_lines(input)
    if numbers.find(first) is some(one) and numbers.find(second) is some(other) {
      prove file.samples.all[one].line == first and file.samples.all[other].line == second
      prove file.samples.all[one].identity == file.samples.all[other].identity
    }
  }
}

pub proof fn only_a_repeat_is_called_one(input: [u8]) {
  claim if exchange.read(input) fails Rejection { problem: :duplicate(found), .. } {
    is_repeat(input, found.first_line, found.second_line)
  }
}

// Joining two files, as cat does, never gives a table of just the first.
pub proof fn a_joined_file_is_never_lost(first: [u8], second: [u8], joined: [u8]) {
  require first.ends_with("\n") and joined == first + second
  require exchange.read(first) succeeds and exchange.read(second) succeeds
  claim not exchange.read(joined) succeeds

  texts_join(first[..first.size - 1], second)
  texts_join(first[..first.size - 1], "")
  prove first == first[..first.size - 1] + "\n" + ""
  prove texts(joined) == texts(first) + texts(second)
  texts_are_filled_lines(first)
  texts_are_filled_lines(second)
  texts_are_filled_lines(joined)
  first_end = layout.end_index(first)
  second_end = texts(first).size + layout.end_index(second)
  prove filled_line(joined, first_end) == filled_line(first, first_end)
  prove layout.is_end_marker(filled_line(joined, first_end))
  prove layout.end_index(joined) <= first_end
  prove filled_line(joined, second_end) == filled_line(second, layout.end_index(second))
  prove filled_line(joined, second_end - 1) == filled_line(second, layout.end_index(second) - 1)
  prove not layout.may_follow(filled_line(joined, second_end), filled_line(joined, second_end - 1))
  prove not layout.is_one_file(joined)
}

spec fn texts(input: [u8]) -> [[u8]] {
  input.parts('\n').map(raw => layout.without_padding(raw)).filter(line => line != "")
}

proof fn texts_join(first: [u8], second: [u8]) {
  claim texts(first + "\n" + second) == texts(first) + texts(second)

  parts_join(first, '\n', second)
}

proof fn texts_are_filled_lines(input: [u8]) {
  claim texts(input).size == filled_lines(input).size
  claim every index, line in texts(input) { line == filled_line(input, index) }

  raws = input.parts('\n')
  texts_so_far(input, raws.size)
  prove raws[..raws.size] == raws
}

proof fn texts_so_far(input: [u8], count: Int) {
  require 0 <= count <= input.parts('\n').size
  claim input.parts('\n')[..count]
      .map(raw => layout.without_padding(raw))
      .filter(line => line != "")
    == range_list(1, count + 1)
      .filter(number => line_at(input, number) != "")
      .map(number => line_at(input, number))

  if count > 0 {
    texts_so_far(input, count - 1)
    prove line_at(input, count) == layout.without_padding(input.parts('\n')[count - 1])
  }
}
