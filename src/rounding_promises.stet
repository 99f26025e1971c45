// The harms that rounding must never do, worded in terms of the rows that are printed.
import ./counts { Counts }
import ./position
import ./rounding { Places, fraction_of, is_number, significand_of, whole_of }
import ./tidy { row_for }
import ./view { View }

// These are the views of two runs with the same options, but for --decimals in the second.
spec fn are_exact_and_rounded(exact: View, rounded: View, places: Places) -> Bool {
  exact.decimals is none and identical(rounded, View { ..exact, decimals: places })
}

// Only the value and the pressure may change, and by no more than half a unit.
pub proof fn a_row_hardly_changes(
  exact: View,
  rounded: View,
  places: Places,
  name: Text,
  names: [Text],
  units: [Text],
  row: [Text],
) {
  require are_exact_and_rounded(exact, rounded, places)

  spec before = row_for(exact, name, names, units, row)
  spec after = row_for(rounded, name, names, units, row)
  claim after.size == before.size
  claim every at, cell in before {
    after[at] == cell
      or ((at == position.value or at == position.pressure)
        and is_close(after[at].bytes, cell.bytes, places))
  }

  // These are the only cells that go through rounding.
  rounding_stays_close(before[position.value], places)
  if exact.screen is not none { rounding_stays_close(before[position.pressure], places) }
}

// Both are numbers, the printed one has `places` decimals, and they're within half of its last one.
spec fn is_close(printed: [u8], written: [u8], places: Places) -> Bool {
  opaque
  scale = Int(10).power(fraction_of(written).size - places)
  difference = signed_significand_of(printed) * scale - signed_significand_of(written)
  is_number(written)
    and is_number(printed)
    and whole_of(printed).size > 0
    and fraction_of(printed).size == places < fraction_of(written).size
    and -scale <= 2 * difference <= scale
}

spec fn signed_significand_of(number: [u8]) -> Int {
  if number.starts_with("-") { -significand_of(number) } else { significand_of(number) }
}

// The same rows come out in the same order, with the same counts.
pub proof fn the_same_rows_come_out(
  counts: Counts,
  exact: View,
  rounded: View,
  places: Places,
  names: [Text],
  rows: [List<Text>],
) {
  require are_exact_and_rounded(exact, rounded, places)
  claim every row in rows {
    rounded.printed_names(names, row) == exact.printed_names(names, row)
  }

  claim counts.are_for(rounded, names, rows) == counts.are_for(exact, names, rows)
}

proof fn rounding_stays_close(cell: Text, places: Places) {
  spec printed = rounding.reading_for(cell, places)
  claim printed == cell or is_close(printed.bytes, cell.bytes, places)

  if is_number(cell.bytes) and fraction_of(cell.bytes).size > places {
    scale = Int(10).power(fraction_of(cell.bytes).size - places)
    significand = (2 * significand_of(cell.bytes) + scale) / (2 * scale)
    a_spelling_reads_back(cell.starts_with("-"), significand, places)
  }
}

proof fn a_spelling_reads_back(is_negative: Bool, significand: Int, places: Places) {
  require significand >= 0

  spec number = rounding.spelling_of(is_negative, significand, places)
  claim is_number(number) and whole_of(number).size > 0 and fraction_of(number).size == places
  claim signed_significand_of(number) == if is_negative { -significand } else { significand }

  digits = zero_padded(significand, places + 1)
  point = digits.size - places
  rounding.zeros_add_nothing(
    repeated_byte('0', places + 1 - decimal(significand).size),
    decimal(significand),
  )
  prove whole_of(number) == digits[..point]
}
