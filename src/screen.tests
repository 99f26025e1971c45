// Returns the reason against the first column of a sample, which is given without its identity.
fn first_reason(names: Str, row: Str, flags: Str = "2,6") -> Reason? {
  header = Columns.new(cells.split("{names},EXPOCODE,STNNBR,CASTNO,SAMPNO"))
  screen = Screen { flags: Set.of(cells.split(flags)) }
  screen.reasons(header, header.measured()[..1], cells.split("{row},A,1,1,1"))[0]
}

const all_columns = "PH,PH_FLAG_W,BTLNBR,BTLNBR_FLAG_W,CTDPRS,CTDPRS_FLAG_W"

test "the first reason that applies is given" {
  expect first_reason(all_columns, "-999,4,11,3,-999,9") == :missing
  expect first_reason(all_columns, "7.90,4,11,3,-999,9") == :flag
  expect first_reason(all_columns, "7.90,2,11,3,-999,9") == :bottle
  expect first_reason(all_columns, "7.90,2,11,2,-999,9") == :pressure
  expect first_reason(all_columns, "7.90,2,11,2,10.0,2") is none
}

test "a missing value or pressure isn't saved by a good flag" {
  missing = each("", "-999.00", "\u{2212}999", "-9.99D+02")
  expect first_reason(all_columns, "{missing},2,11,2,10.0,2") == :missing
  expect first_reason(all_columns, "7.90,2,11,2,{missing},2") == :pressure
}

test "a flag has to be accepted, unless there's no column for it" {
  flag = each("", "-999", "0", "1", "3", "4", "5", "7", "8", "9")
  expect first_reason(all_columns, "7.90,{flag},11,2,10.0,6") == :flag
  expect first_reason(all_columns, "7.90,6,11,2,10.0,{flag}") == :pressure
  expect first_reason("PH,CTDPRS", "7.90,0") is none
}

test "other accepted flags apply to the pressure, but not to the bottle" {
  expect first_reason(all_columns, "7.90,3,11,2,10.0,3", flags: "3") is none
  expect first_reason(all_columns, "7.90,2,11,2,10.0,3", flags: "3") == :flag
  expect first_reason(all_columns, "7.90,3,11,2,10.0,2", flags: "3") == :pressure
  expect first_reason(all_columns, "7.90,3,11,3,10.0,3", flags: "3") == :bottle
}

test "only six of a bottle's flags report trouble" {
  for flag in ["3", "4", "6", "7", "8", "9"] {
    expect first_reason(all_columns, "7.90,2,11,{flag},10.0,2") == :bottle
  }

  for flag in ["", "-999", "0", "1", "2", "5"] {
    expect first_reason(all_columns, "7.90,2,11,{flag},10.0,2") is none
  }
}

test "an instrument's reading is exempt from the bottle, but not from the pressure" {
  for name in ["DEPTH", "REFTMP", "CTDTMP", "CTDOXY", "CTD"] {
    expect first_reason("{name},BTLNBR,BTLNBR_FLAG_W,CTDPRS", "4.1,11,3,10.0") is none
    expect first_reason("{name},BTLNBR,BTLNBR_FLAG_W,CTDPRS", "4.1,11,3,-999") == :pressure
  }

  for name in ["DEPTH2", "REFTMP_2", "THETA", "XCTD", "CT"] {
    expect first_reason("{name},BTLNBR,BTLNBR_FLAG_W,CTDPRS", "4.1,11,3,10.0") == :bottle
  }
}

test "a pressure that isn't a number isn't missing" {
  expect first_reason("PH,CTDPRS", "7.90,NaN") is none
}
