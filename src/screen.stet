// The reasons for which --screen leaves a row out.
import ./cells { is_absent }
import ./columns { Columns, Measured, cell_under }

pub type Reason = missing | flag | bottle | pressure

// `flags` has the accepted flags. With `left_out`, the rows that fail are printed in place of those
// that pass.
pub data Screen { flags: Set<Text>, left_out: Bool = false }

// The first reason against a parameter's row, or none if the row is kept. The names and the flags
// are written out again here, so that a slip in the code doesn't change the claims too.
pub spec fn reason_for(flags: Set<Text>, name: Text, names: [Text], row: [Text]) -> Reason? {
  opaque
  if own_reason_for(flags, name, names, row) is some(reason) { return reason }

  is_exempt = name == "DEPTH" or name == "REFTMP" or name.starts_with("CTD")
  if is_trouble(cell_under("BTLNBR_FLAG_W", names, row)) and not is_exempt { return :bottle }
  if own_reason_for(flags, "CTDPRS", names, row) is not none { :pressure } else { none }
}

spec fn own_reason_for(flags: Set<Text>, name: Text, names: [Text], row: [Text]) -> Reason? {
  opaque
  if is_absent(cell_under(name, names, row)) { return :missing }

  has_column = any other in names { other == name + "_FLAG_W" }
  flag = cell_under(name + "_FLAG_W", names, row)
  if has_column and (is_absent(flag) or not flags.has(flag)) { :flag } else { none }
}

spec fn is_trouble(flag: Text) -> Bool {
  flag.size == 1 and '3' <= flag[0] <= '9' and flag[0] != '5'
}

// Returns the reason against each of a sample's picked rows, or none for one that's kept.
pub fn Screen.reasons(self, header: Columns, picked: [Measured], row: [Text]) -> List<Reason?> {
  require row.size == header.names.size
  proved require header.names.has("CTDPRS") and every pair in picked { header.is_paired(pair) }
  claim result == picked.map(pair => reason_for(@flags, header.name_of(pair), header.names, row))

  // These come from the sample, so they count whether or not their own rows are picked.
  has_bad_bottle = header.find("BTLNBR_FLAG_W") is some(at) and reports_trouble(row[at])
  has_bad_pressure = @own_reason(header, pressure_in(header), row) is not none
  prove has_bad_bottle == is_trouble(cell_under("BTLNBR_FLAG_W", header.names, row))
  picked.map(pair => {
    if @own_reason(header, pair, row) is some(reason) { return reason }
    if has_bad_bottle and not is_from_instrument(header.names[pair.column]) { return :bottle }
    if has_bad_pressure { :pressure } else { none }
  })
}

// Judges a measurement by its own value and flag alone.
fn Screen.own_reason(self, header: Columns, pair: Measured, row: [Text]) -> Reason? {
  proved require row.size == header.names.size and header.is_paired(pair)
  claim result == own_reason_for(@flags, header.name_of(pair), header.names, row)

  if cells.is_missing(row[pair.column]) { return :missing }
  at = try pair.flag
  prove header.names[at] == header.name_of(pair) + "_FLAG_W"
  if cells.is_missing(row[at]) or not @flags.has(row[at]) { :flag } else { none }
}

pub fn pressure_in(header: Columns) -> Measured {
  claim header.is_paired(result) and header.name_of(result) == "CTDPRS"

  column = header.find("CTDPRS") else panic("a file with no CTDPRS isn't screened")
  Measured { column, flag: header.find("CTDPRS_FLAG_W") }
}

fn reports_trouble(bottle_flag: Str) -> Bool { bottle_flag is "3" | "4" | "6" | "7" | "8" | "9" }

// Such a reading doesn't come from the bottle's water, so trouble with the bottle can't spoil it.
fn is_from_instrument(name: Str) -> Bool { name is "DEPTH" | "REFTMP" or name.starts_with("CTD") }
