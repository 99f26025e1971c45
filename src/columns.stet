// What each column of a file is for. Columns are found by name, and never by position.

pub const flag_suffix = "_FLAG_W"

// The columns that together identify a sample. Every file has them.
pub const identity_names: List<Text> = ["EXPOCODE", "STNNBR", "CASTNO", "SAMPNO"]

// The columns that say where and when a sample was taken. A file may lack any of them.
pub const context_names: List<Text> = ["SECT_ID", "DATE", "TIME", "LATITUDE", "LONGITUDE", "BTLNBR"]

pub type ColumnProblem =
  | unnamed(position: Int)
  | repeated(name: Text)
  | absent(name: Text)
  | orphan_flag(name: Text)
  | unsupported_flag(name: Text)

pub fn ColumnProblem.message(self) -> Text {
  match self {
    :unnamed(position) => "column {position} has no name"
    :repeated(name) => "more than one column is named {name}"
    :absent(name) => "there is no {name} column, which is needed to identify samples"
    :orphan_flag(name) => "the flag column {name} has no measurement column"
    :unsupported_flag(name) => "{name} isn't supported: only {flag_suffix} flags are"
  }
}

pub type Columns { pub readonly names: List<Text>, positions: Map<Text, Size> }
  // The index is exact, so no two columns share a name.
  claim every at, name in @names { @positions.get(name) == at }
  claim every name, at in @positions { at < @names.size and @names[at] == name }

pub fn Columns.new(names: [Text]) -> Columns {
  claim if succeeds { result.names == names }

  var positions = Map<Text, Size>()
  for at, name in names {
    if name.is_empty() { fail ColumnProblem.unnamed(at + 1) }
    if positions.has(name) { fail ColumnProblem.repeated(name) }
    positions[name] = at
  }

  columns = Columns { names: copy names, positions }
  for name in identity_names {
    if columns.find(name) is none { fail ColumnProblem.absent(name) }
  }

  for name in names { columns.check_flag_column(name) }
  columns
}

// A flag that the table has no place for is refused, since leaving it out could make a bad
// measurement look sound.
fn Columns.check_flag_column(self, name: Str) {
  if name.ends_with("_FLAG_I") or name.ends_with("_FLAG_U") {
    fail ColumnProblem.unsupported_flag(name)
  }

  owner = name.strip_suffix(flag_suffix) else return
  if @find(owner) is none or is_flag(owner) { fail ColumnProblem.orphan_flag(name) }
}

pub fn is_flag(name: Str) -> Bool { name.ends_with(flag_suffix) }

pub fn is_about_sample(name: Str) -> Bool { identity_names.has(name) or context_names.has(name) }

pub fn Columns.find(self, name: Str) -> Size? {
  claim if result is some(at) { at < @names.size and @names[at] == name }
  claim every at, other in @names {
    if other == name { result == at }
  }

  @positions.get(name)
}

// A column that's measured gets rows in the table. `flag` is the position of its flag column.
pub data Measured { column: Size, flag: Size? }

// The flag is the column that's named after the measurement, and is none only if there isn't one.
pub spec fn Columns.is_paired(self, pair: Measured) -> Bool {
  pair.column < @names.size
    and (if pair.flag is some(at) { at < @names.size })
    and every at, name in @names {
      (pair.flag == at) == (name == @names[pair.column] + "_FLAG_W")
    }
}

// A column that identifies or describes the sample is only measured if it has a flag, as BTLNBR
// often does, so that the flag isn't lost.
pub fn Columns.measured(self) -> List<Measured> {
  claim every each in result { @is_paired(each) }

  // No measurement is left out or listed twice, and no flag passes for a measurement.
  claim every column, name in @names {
    if not is_flag(name) and not is_about_sample(name) {
      any each in result { each.column == column }
    }
  }

  claim every at in 1..result.size { result[at - 1].column < result[at].column }
  claim every each in result { not is_flag(@names[each.column]) }

  var measured = List<Measured>()
  for column, name in @names {
    flag = @find(name + flag_suffix)
    if is_flag(name) or (is_about_sample(name) and flag is none) { continue }
    measured.push(Measured { column, flag })
  }

  measured
}
