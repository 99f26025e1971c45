// What each column of a file is for. Columns are found by name, and never by position.

pub const flag_suffix = "_FLAG_W"

// The columns that together identify a sample. Every file has them.
pub const identity_names: List<Text> = ["EXPOCODE", "STNNBR", "CASTNO", "SAMPNO"]

// The columns that say where and when a sample was taken. A file may lack any of them.
pub const context_names: List<Text> = ["SECT_ID", "DATE", "TIME", "LATITUDE", "LONGITUDE", "BTLNBR"]

pub type ColumnProblem =
  | unnamed(position: Int)
  | repeated(name: Text)
  | absent(name: Text)
  | orphan_flag(name: Text)
  | unsupported_flag(name: Text)
  | misnamed_flag(position: Int, name: Text)

pub fn ColumnProblem.message(self) -> Text {
  match self {
    :unnamed(position) => "column {position} has no name"
    :repeated(name) => "more than one column is named {name}"
    :absent(name) => "there is no {name} column, which is needed to identify samples"
    :orphan_flag(name) => "the flag column {name} has no measurement column"
    :unsupported_flag(name) => "{name} isn't supported: only {flag_suffix} flags are"
    :misnamed_flag(position, name) => "column {position}, {name}, looks like a flag, "
      + "but a flag column's name ends in {flag_suffix}, "
      + "with not even an invisible character after it"
  }
}

pub type Columns { pub readonly names: List<Text>, positions: Map<Text, Size> }
  // The index is exact, so no two columns share a name.
  claim every at, name in @names { @positions.get(name) == at }
  claim every name, at in @positions { at < @names.size and @names[at] == name }

  // Samples can be identified, and every flag has a measurement to go with.
  claim has_identity_columns(@names)
  claim every name in @names { has_owner(name, @names) }

pub spec fn has_identity_columns(names: [Text]) -> Bool {
  names.has("EXPOCODE") and names.has("STNNBR") and names.has("CASTNO") and names.has("SAMPNO")
}

// If this names a flag column, there's a column that it's named after, which isn't a flag too.
spec fn has_owner(name: [u8], names: [Text]) -> Bool {
  if name.ends_with("_FLAG_W") {
    any owner in names { name == owner + "_FLAG_W" and not owner.ends_with("_FLAG_W") }
  }
}

// The name, which is in capitals, has the word FLAG, FLAGS or FLAGW.
pub spec fn speaks_of_flag(name: [u8]) -> Bool {
  opaque
  has_word(name, "FLAG") or has_word(name, "FLAGS") or has_word(name, "FLAGW")
}

spec fn has_word(name: [u8], word: [u8]) -> Bool {
  any at in 0..name.size { is_word_at(name, word, at) }
}

// The word is there, with no letter just before it or just after it.
spec fn is_word_at(name: [u8], word: [u8], at: Int) -> Bool {
  appears_at(name, word, at)
    and (at == 0 or not name[at - 1].is_letter())
    and (at + word.size == name.size or not name[at + word.size].is_letter())
}

// These are the only rows of names that are accepted.
pub spec fn are_usable(names: [Text]) -> Bool {
  opaque
  has_identity_columns(names) and every at, name in names {
    name != ""
      and not names[..at].has(name)
      and has_owner(name, names)
      and not (name.ends_with("_FLAG_I") or name.ends_with("_FLAG_U"))
      and (if speaks_of_flag(name) { name.ends_with("_FLAG_W") })
  }
}

pub fn Columns.new(names: [Text]) -> Columns {
  claim if succeeds { result.names == names }
  claim succeeds == are_usable(names)

  var positions = Map<Text, Size>()
  for at, name in names {
    prove if positions.get(name) is some(place) {
      names[..at][place] == name and names[..at].has(name)
    }

    if name.is_empty() { fail ColumnProblem.unnamed(at + 1) }
    if positions.has(name) { fail ColumnProblem.repeated(name) }
    positions[name] = at
  }

  for at, name in identity_names {
    invariant every done in 0..at { names.has(identity_names[done]) }

    if not positions.has(name) { fail ColumnProblem.absent(name) }
  }

  for at, name in names { check_flag_column(at, name, positions) }
  Columns { names: copy names, positions }
}

// A flag that the table has no place for is refused, since leaving it out could make a bad
// measurement look sound.
fn check_flag_column(at: Size, name: Str, positions: Map<Text, Size>) {
  if name.ends_with("_FLAG_I") or name.ends_with("_FLAG_U") {
    fail ColumnProblem.unsupported_flag(name)
  }

  if has_flag_word(name) and not is_flag(name) { fail ColumnProblem.misnamed_flag(at + 1, name) }

  owner = name.strip_suffix(flag_suffix) else return
  if not positions.has(owner) or is_flag(owner) { fail ColumnProblem.orphan_flag(name) }
}

fn has_flag_word(name: Str) -> Bool {
  claim result == speaks_of_flag(name)

  // The claim finds a word by what stands beside it, and the code by splitting the name.
  proof words_are_runs(name, "FLAG")
  proof words_are_runs(name, "FLAGS")
  proof words_are_runs(name, "FLAGW")
  words = name.bytes.split_where(byte => not byte.is_letter())
  words.any(word => word == "FLAG" or word == "FLAGS" or word == "FLAGW")
}

pub fn is_flag(name: Str) -> Bool { name.ends_with(flag_suffix) }

pub fn is_about_sample(name: Str) -> Bool { identity_names.has(name) or context_names.has(name) }

pub fn Columns.find(self, name: Str) -> Size? {
  claim if result is some(at) { at < @names.size and @names[at] == name }
  claim every at, other in @names {
    if other == name { result == at }
  }

  @positions.get(name)
}

// A row's cell in the column with this name, or an empty one if there's no such column.
pub spec fn cell_under(name: [u8], names: [Text], row: [Text]) -> Text {
  at = names.find_where(other => other == name) else return ""
  row.get(at) else ""
}

// A column that's measured gets rows in the table. `flag` is the position of its flag column.
pub data Measured { column: Size, flag: Size? }

pub spec fn Columns.name_of(self, pair: Measured) -> Text { @names.get(pair.column) else "" }

// The flag is the column that's named after the measurement, and is none only if there isn't one.
pub spec fn Columns.is_paired(self, pair: Measured) -> Bool {
  pair.column < @names.size
    and (if pair.flag is some(at) { at < @names.size })
    and every at, name in @names {
      (pair.flag == at) == (name == @names[pair.column] + "_FLAG_W")
    }
}

// A column that identifies or describes the sample is only measured if it has a flag, as BTLNBR
// often does, so that the flag isn't lost. The names are written out again here, so that a slip in
// the code's lists doesn't change the claims too.
pub spec fn is_measured(name: [u8], names: [Text]) -> Bool {
  is_identity = name == "EXPOCODE" or name == "STNNBR" or name == "CASTNO" or name == "SAMPNO"
  is_time = name == "DATE" or name == "TIME"
  is_place = name == "SECT_ID" or name == "LATITUDE" or name == "LONGITUDE" or name == "BTLNBR"
  has_flag = any other in names { other == name + "_FLAG_W" }
  not name.ends_with("_FLAG_W") and (has_flag or not (is_identity or is_time or is_place))
}

pub spec fn measured_names(names: [Text]) -> [Text] {
  names.filter(name => is_measured(name, names))
}

pub fn Columns.measured(self) -> List<Measured> {
  claim every each in result { @is_paired(each) }
  claim result.map(each => @name_of(each)) == measured_names(@names)

  // No measurement is left out or listed twice, and nothing else passes for a measurement.
  claim every column, name in @names {
    if is_measured(name, @names) {
      any each in result { each.column == column }
    }
  }

  claim every at in 1..result.size { result[at - 1].column < result[at].column }
  claim every each in result { is_measured(@names[each.column], @names) }

  // No flag is left out, not even that of a column about the sample.
  claim every column, name in @names {
    if name.ends_with("_FLAG_W") {
      any each in result { each.flag == column }
    }
  }

  var measured = List<Measured>()
  for column, name in @names {
    invariant measured.map(each => @name_of(each))
      == @names[..column].filter(other => is_measured(other, @names))

    flag = @find(name + flag_suffix)
    prove is_measured(name, @names)
      == not (is_flag(name) or (is_about_sample(name) and flag is none))
    if is_flag(name) or (is_about_sample(name) and flag is none) { continue }
    measured.push(Measured { column, flag })
  }

  measured
}

proof fn words_are_runs(name: [u8], word: [u8]) {
  require word.size > 0 and every byte in word { byte.is_letter() }
  decreases name.size
  claim has_word(name, word) == name.split_where(byte => not byte.is_letter()).has(word)

  if name.find_where(byte => not byte.is_letter()) is some(end) {
    words_are_runs(name[end + 1..], word)
  }
}
