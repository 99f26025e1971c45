// The lemmas behind joining_promises.stet. They promise nothing, so a reviewer can pass over them.
part of joining_promises

proof fn joined_names_are_not_free_text(first: [u8], second: [u8], joined: [u8], index: Int) {
  require joined == first + second and layout.end_index(first) < filled_lines(first).size
  require 1 <= index < filled_lines(second).size
  require layout.looks_like_names(filled_line(second, index))
  claim not layout.ends_in_free_text(joined)

  // The second file's first line may run on from the first's last, but the rest stay as they were.
  (opening, after) = second.cut('\n')
  rest = after else []
  unnumbered_lines_match_the_layout(first)
  unnumbered_lines_match_the_layout(second)
  unnumbered_lines_match_the_layout(joined)
  prove 1 <= index < unnumbered_lines(second).size
  prove second == opening + "\n" + rest
  prove joined == (first + opening) + "\n" + rest
  lines_join_at_a_line_feed(opening, rest)
  lines_join_at_a_line_feed(first + opening, rest)

  // The first file's END_DATA is still there, among the lines before the seam.
  end_data_survives_in_a_file(first, opening)
  seam = unnumbered_lines(first + opening).size
  prove any at in 0..seam { filled_line(joined, at).starts_with("END_DATA") }

  // The second file's column names come after the seam, where they aren't allowed.
  names_at = seam - unnumbered_lines(opening).size + index
  prove not layout.may_follow(
    filled_line(joined, names_at),
    filled_line(joined, names_at - 1),
    layout.names_of(joined),
  )
}

spec fn has_text(bytes: [u8]) -> Bool {
  any byte in bytes { byte > ' ' }
}

proof fn a_return_parts_two_lines(file: [u8], index: Int) {
  require 1 <= index < unnumbered_lines(file).size
  require has_text(unnumbered_lines(file)[0]) and has_text(unnumbered_lines(file)[index])
  decreases file.size
  claim layout.has_inner_return(with_returns(file))

  (line, after) = file.cut('\n')
  rest = after else []
  one_line_without_a_line_feed(line)
  prove file == line + "\n" + rest
  lines_join_at_a_line_feed(line, rest)
  if unnumbered_lines(line).size == 0 {
    a_return_parts_two_lines(rest, index)
    prove with_returns(file) == with_returns(line + "\n") + with_returns(rest) + []
    a_line_keeps_its_return(with_returns(line + "\n"), with_returns(rest), [])
  } else {
    text_in_a_line_is_in_the_file(line, 0)
    text_in_a_line_is_in_the_file(rest, index - 1)
    if line.find_where(byte => byte > ' ') is some(earlier)
        and rest.find_where(byte => byte > ' ') is some(later) {
      prove with_returns(file)[earlier] > ' '
      prove with_returns(file)[line.size] == '\r'
      prove with_returns(file)[line.size + 1 + later] > ' '
    }
  }
}

proof fn text_in_a_line_is_in_the_file(file: [u8], index: Int) {
  require 0 <= index < unnumbered_lines(file).size and has_text(unnumbered_lines(file)[index])
  decreases file.size
  claim has_text(file)

  (line, after) = file.cut('\n')
  one_line_without_a_line_feed(line)
  if after is some(rest) {
    prove file == line + "\n" + rest
    lines_join_at_a_line_feed(line, rest)
    if index >= unnumbered_lines(line).size {
      text_in_a_line_is_in_the_file(rest, index - unnumbered_lines(line).size)
    }
  }
}

proof fn an_inner_return_survives(front: [u8], part: [u8], back: [u8]) {
  require layout.has_inner_return(part) and not part.has('\n')
  decreases front.size + back.size
  claim layout.hides_a_line(front + part + back)

  if front.cut('\n') is (line, some(rest)) {
    an_inner_return_survives(rest, part, back)
  } else if back.cut('\n') is (line, some(rest)) {
    an_inner_return_survives(front, part, line)
  }
}

proof fn a_line_keeps_its_return(front: [u8], part: [u8], back: [u8]) {
  require layout.has_inner_return(part)
  claim layout.has_inner_return(front + part + back)
}

proof fn names_look_like_names(line: [u8]) {
  require not line.starts_with("#") and columns.has_identity_columns(layout.names_on(line))
  claim layout.looks_like_names(line)

  // Each of the four is a cell, and so is somewhere in the line.
  a_name_is_mentioned(line, "EXPOCODE")
  a_name_is_mentioned(line, "STNNBR")
  a_name_is_mentioned(line, "CASTNO")
  a_name_is_mentioned(line, "SAMPNO")
}

proof fn a_name_is_mentioned(line: [u8], name: Text) {
  require layout.names_on(line).has(name) and not name.has(0)
  decreases line.size
  claim layout.mentions(line, name)

  (piece, after) = line.cut(',')
  cell = cells_of(line)[0]
  if layout.names_on(line)[0] == name {
    filter_all(cell.bytes, byte => byte != 0)
    prove layout.mentions(cell.bytes, name)
    a_mention_survives(cell.bytes, piece, name)
    a_mention_survives(piece, line, name)
  } else if after is some(rest) {
    a_name_is_mentioned(rest, name)
    a_mention_survives(rest, line, name)
  }
}

proof fn a_mention_survives(part: [u8], whole: [u8], name: [u8]) {
  require whole.contains(part) and layout.mentions(part, name)
  claim layout.mentions(whole, name)

  if whole.find_bytes(part) is some(at) {
    (front, back) = (whole[..at], whole[at + part.size..])
    prove as_searched(whole) == as_searched(front) + as_searched(part) + as_searched(back)
  }
}

spec fn has_end_data(input: [u8]) -> Bool {
  any line in unnumbered_lines(input) { line.starts_with("END_DATA") }
}

// Adding to a file's last line can't hide its END_DATA.
proof fn end_data_survives_in_a_file(input: [u8], more: [u8]) {
  require has_end_data(input) and not more.has('\n')
  decreases input.size
  claim has_end_data(input + more)

  (line, after) = input.cut('\n')
  if after is some(rest) {
    lines_join_at_a_line_feed(line, rest)
    lines_join_at_a_line_feed(line, rest + more)
    if has_end_data(rest) { end_data_survives_in_a_file(rest, more) }
  } else {
    one_line_without_a_line_feed(input)
    one_line_without_a_line_feed(input + more)
    end_data_survives_in_a_line(input, more)
  }
}

proof fn end_data_survives_in_a_line(line: [u8], more: [u8]) {
  require trimmed_line(line).starts_with("END_DATA")
  claim trimmed_line(line + more).starts_with("END_DATA")
}

proof fn one_line_without_a_line_feed(line: [u8]) {
  require not line.has('\n')
  claim unnumbered_lines(line).size <= 1
  claim trimmed_line(line) == (unnumbered_lines(line).first() else [])
}

// The lines that aren't blank, without their numbers, which joining would change.
spec fn unnumbered_lines(input: [u8]) -> [[u8]] {
  input.parts('\n').map(raw => trimmed_line(raw)).filter(line => line != "")
}

proof fn lines_join_at_a_line_feed(first: [u8], second: [u8]) {
  claim unnumbered_lines(first + "\n" + second)
    == unnumbered_lines(first) + unnumbered_lines(second)

  parts_join(first, '\n', second)
}

proof fn unnumbered_lines_match_the_layout(input: [u8]) {
  claim unnumbered_lines(input).size == filled_lines(input).size
  claim every index, line in unnumbered_lines(input) { line == filled_line(input, index) }

  raws = input.parts('\n')
  the_first_lines_match_the_layout(input, raws.size)
}

proof fn the_first_lines_match_the_layout(input: [u8], count: Int) {
  require 0 <= count <= input.parts('\n').size
  claim input.parts('\n')[..count].map(raw => trimmed_line(raw)).filter(line => line != "")
    == range_list(1, count + 1)
      .filter(number => line_at(input, number) != "")
      .map(number => line_at(input, number))

  if count > 0 {
    the_first_lines_match_the_layout(input, count - 1)
    prove line_at(input, count) == trimmed_line(input.parts('\n')[count - 1])
  }
}
