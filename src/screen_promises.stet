// The harms that screening must never do, worded in terms of the rows that are printed.
import ./cells { is_absent }
import ./columns
import ./counts { Counts, in_sample, rows_with }
import ./position
import ./screen { Reason }
import ./tidy { cells_for, row_for }
import ./view { View }

// A screened row is the plain table's row, and then its own sample's pressure and bottle flag. The
// fill value never stands for one of those.
pub proof fn the_pressure_is_the_samples_own(
  view: View,
  name: Text,
  names: [Text],
  units: [Text],
  row: [Text],
) {
  require view.screen is not none

  spec line = row_for(view, name, names, units, row)
  claim line.size >= position.kept_size
    and line[..position.plain_size] == cells_for(view, name, names, units, row)
  claim line[position.pressure] == cells_for(view, "CTDPRS", names, units, row)[position.value]
  claim line[position.pressure_unit] == cells_for(view, "CTDPRS", names, units, row)[position.unit]
  claim line[position.pressure_flag] == cells_for(view, "CTDPRS", names, units, row)[position.flag]
  claim line[position.bottle_flag] == cells_for(view, "BTLNBR", names, units, row)[position.flag]

  spec pressure = line[position.pressure]
  claim pressure == "" or not (cells.is_written_fill(pressure.bytes) or is_absent(pressure))
}

// Whoever plots the kept rows can tell from each one's own cells that it's sound.
pub proof fn a_kept_row_is_sound(
  view: View,
  flags: Set<Text>,
  name: Text,
  names: [Text],
  units: [Text],
  row: [Text],
) {
  require view.screen is some(asked) and asked.flags == flags and not asked.left_out
  require view.printed_names(names, row).has(name)

  spec line = row_for(view, name, names, units, row)
  claim line.size == position.kept_size
    and line[position.value] != ""
    and line[position.pressure] != ""
  claim if names.has(name + "_FLAG_W") {
    line[position.flag] != "" and flags.has(line[position.flag])
  }

  claim if names.has("CTDPRS_FLAG_W") {
    line[position.pressure_flag] != "" and flags.has(line[position.pressure_flag])
  }

  claim if ["3", "4", "6", "7", "8", "9"].has(line[position.bottle_flag]) {
    name == "DEPTH" or name == "REFTMP" or name.starts_with("CTD")
  }

  // A row is only kept if no reason applies. The proof is much slower without these steps.
  prove screen.reason_for(flags, name, names, row) is none
  prove if names.has("CTDPRS_FLAG_W") {
    line[position.pressure_flag] == columns.cell_under("CTDPRS_FLAG_W", names, row)
  }
}

// These are the views of three runs with the same --only, the last two with the same --flags.
spec fn are_plain_kept_and_left(plain: View, kept: View, left: View) -> Bool {
  plain.screen is none
    and identical(kept.only, plain.only)
    and identical(left.only, plain.only)
    and kept.screen is some(one)
    and left.screen is some(other)
    and identical(one.flags, other.flags)
    and not one.left_out
    and other.left_out
}

// Each of a sample's rows is in one of the two screened tables, and no more often than in the plain
// one.
pub proof fn screening_loses_no_row(
  plain: View,
  kept: View,
  left: View,
  name: Text,
  names: [Text],
  row: [Text],
) {
  require are_plain_kept_and_left(plain, kept, left)
  claim times_printed(name, kept, names, row) + times_printed(name, left, names, row)
    == times_printed(name, plain, names, row)
}

spec fn times_printed(name: Text, view: View, names: [Text], row: [Text]) -> Int {
  view.printed_names(names, row).count(other => other == name)
}

// Both screened runs give the same counts, which are those of the rows that they print.
pub proof fn the_counts_agree_with_the_tables(
  counts: Counts,
  plain: View,
  kept: View,
  left: View,
  names: [Text],
  units: [Text],
  rows: [List<Text>],
) {
  require are_plain_kept_and_left(plain, kept, left) and counts.are_for(kept, names, rows)
  claim counts.are_for(left, names, rows)
  claim counts.kept == rows.sum(row => kept.printed_names(names, row).size)
  claim counts.missing == rows_ending_in("missing", left, names, units, rows)
  claim counts.flag == rows_ending_in("flag", left, names, units, rows)
  claim counts.bottle == rows_ending_in("bottle", left, names, units, rows)
  claim counts.pressure == rows_ending_in("pressure", left, names, units, rows)
  claim counts.total() == rows.sum(row => plain.printed_names(names, row).size)

  each_reason_agrees(:missing, "missing", plain, kept, left, names, units, rows)
  each_reason_agrees(:flag, "flag", plain, kept, left, names, units, rows)
  each_reason_agrees(:bottle, "bottle", plain, kept, left, names, units, rows)
  each_reason_agrees(:pressure, "pressure", plain, kept, left, names, units, rows)
  the_totals_agree(plain, kept, left, names, rows)
}

spec fn rows_ending_in(
  word: Text,
  view: View,
  names: [Text],
  units: [Text],
  rows: [List<Text>],
) -> Int {
  rows.sum(
    row => view.printed_names(names, row)
      .count(name => row_for(view, name, names, units, row).last() == word)
  )
}

proof fn each_reason_agrees(
  reason: Reason,
  word: Text,
  plain: View,
  kept: View,
  left: View,
  names: [Text],
  units: [Text],
  rows: [List<Text>],
) {
  require are_plain_kept_and_left(plain, kept, left) and tidy.word_for(reason) == [word]
  decreases rows.size
  claim rows_with(reason, kept, names, rows) == rows_with(reason, left, names, rows)
  claim rows_with(reason, left, names, rows) == rows_ending_in(word, left, names, units, rows)

  if rows.last() is some(row) {
    each_reason_agrees(reason, word, plain, kept, left, names, units, rows[..rows.size - 1])
    prove in_sample(reason, kept, names, row) == in_sample(reason, left, names, row)
    prove every name in left.picked_names(names) {
      (left.reason_for(name, names, row) == reason)
        == (left.prints(name, names, row) and row_for(left, name, names, units, row).last() == word)
    }

    prove in_sample(reason, left, names, row) == left.printed_names(names, row)
      .count(name => row_for(left, name, names, units, row).last() == word)
  }
}

proof fn the_totals_agree(plain: View, kept: View, left: View, names: [Text], rows: [List<Text>]) {
  require are_plain_kept_and_left(plain, kept, left)
  decreases rows.size
  claim rows_with(none, kept, names, rows) == rows_with(none, left, names, rows)
  claim rows_with(none, kept, names, rows) == rows.sum(row => kept.printed_names(names, row).size)
  claim rows_with(none, kept, names, rows)
      + rows_with(:missing, kept, names, rows)
      + rows_with(:flag, kept, names, rows)
      + rows_with(:bottle, kept, names, rows)
      + rows_with(:pressure, kept, names, rows)
    == rows.sum(row => plain.printed_names(names, row).size)

  if rows.last() is some(row) {
    the_totals_agree(plain, kept, left, names, rows[..rows.size - 1])
    prove kept.picked_names(names) == plain.printed_names(names, row)
    prove in_sample(none, kept, names, row) == in_sample(none, left, names, row)
    prove in_sample(none, kept, names, row) == kept.printed_names(names, row).size
    prove in_sample(none, kept, names, row)
        + in_sample(:missing, kept, names, row)
        + in_sample(:flag, kept, names, row)
        + in_sample(:bottle, kept, names, row)
        + in_sample(:pressure, kept, names, row)
      == kept.picked_names(names).size
  }
}
