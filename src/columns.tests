import ./cells

// The identity takes positions 0 to 3.
fn after_identity(names: Str) -> Columns {
  Columns.new(cells.split("EXPOCODE,STNNBR,CASTNO,SAMPNO,{names}"))
}

test "a flag is paired by name, wherever it stands" {
  expect after_identity("OXYGEN_FLAG_W,SALNTY,CTDPRS,OXYGEN,SALNTY_FLAG_W").measured() == [
    Measured { column: 5, flag: 8 },
    Measured { column: 6, flag: none },
    Measured { column: 7, flag: 4 },
  ]
}

test "a name that's part of another doesn't take its flag" {
  expect after_identity("PH,PH_TMP_FLAG_W,PH_TMP,TMP").measured() == [
    Measured { column: 4, flag: none },
    Measured { column: 6, flag: 5 },
    Measured { column: 7, flag: none },
  ]
}

test "a column about the sample is only measured if it has a flag" {
  expect after_identity("DATE,BTLNBR").measured() == []
  expect after_identity("DATE,BTLNBR,BTLNBR_FLAG_W").measured() == [Measured { column: 5, flag: 6 }]
}

test "no column about the sample loses its flag" {
  name = each("SECT_ID", "DATE", "TIME", "LATITUDE", "LONGITUDE", "BTLNBR")
  expect after_identity(name).measured() == []
  expect after_identity("{name}_FLAG_W,{name}").measured() == [Measured { column: 5, flag: 4 }]
  expect after_identity("SAMPNO_FLAG_W").measured() == [Measured { column: 3, flag: 4 }]
}

test "names that leave a flag in doubt are refused" {
  expect after_identity("OXYGEN,OXYGEN") fails :repeated("OXYGEN")
  expect after_identity("PH,PH_FLAG_W,PH_FLAG_W") fails :repeated("PH_FLAG_W")
  expect after_identity("PH,OXYGEN_FLAG_W") fails :orphan_flag("OXYGEN_FLAG_W")
  expect after_identity("_FLAG_W") fails :orphan_flag("_FLAG_W")
  expect after_identity("PH,PH_FLAG_W,PH_FLAG_W_FLAG_W") fails :orphan_flag("PH_FLAG_W_FLAG_W")
  expect after_identity("PH,PH_FLAG_I") fails :unsupported_flag("PH_FLAG_I")
  expect after_identity("PH,PH_FLAG_U") fails :unsupported_flag("PH_FLAG_U")
  expect after_identity("PH,") fails :unnamed(6)
}

test "a name with FLAG, FLAGS or FLAGW as a word has to end in _FLAG_W" {
  name = each("FLAG", "PH_FLAGS", "PH_FLAGW", "FLAG_W", "PH FLAG W", "CFC11FLAG", "PH_FLAG_W2")
  expect after_identity("PH,{name}") fails :misnamed_flag(6, name)

  // A flag of its own doesn't make it a measurement.
  expect after_identity("{name}_FLAG_W,{name}") fails :misnamed_flag(6, name)
}

test "each part of the identity is required" {
  names = cells.split("EXPOCODE,STNNBR,CASTNO,SAMPNO")
  left_out = names[each(0..4)]
  expect Columns.new(names.filter(name => name != left_out)) fails :absent(left_out)
}
