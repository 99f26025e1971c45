// The samples of a file, no two of which have the same identity.

pub data Identity { cruise: Text, station: Text, cast: Text, sample: Text }

// A label that's all digits loses its leading zeros, apart from its last digit.
pub spec fn unpadded(label: [u8]) -> [u8] {
  is_number = every byte in label { '0' <= byte <= '9' }
  if is_number and label.size > 1 and label[0] == '0' { unpadded(label[1..]) } else { label }
}

pub fn Identity.of(cruise: Str, station: Str, cast: Str, sample: Str) -> Identity {
  claim result.cruise == cruise and result.station == unpadded(station)
  claim result.cast == unpadded(cast) and result.sample == unpadded(sample)

  Identity {
    cruise,
    station: without_leading_zeros(station),
    cast: without_leading_zeros(cast),
    sample: without_leading_zeros(sample),
  }
}

// A program that reads the table would take 007 and 7 for one station.
fn without_leading_zeros(label: Str) -> Str {
  claim result == unpadded(label)

  if label.is_empty() or not label.bytes.all(byte => byte.is_digit()) { return label }
  digits = label.trim_start_chars("0")
  if digits.is_empty() { "0" } else { digits }
}

// `cells` has one cell for each column, as the file wrote it.
pub data Sample { line: Int, identity: Identity, cells: List<Text> }

pub data Duplicate { identity: Identity, first_line: Int, second_line: Int }

pub fn Duplicate.message(self) -> Text {
  id = @identity
  "duplicate sample on lines {@first_line} and {@second_line}: "
    + "cruise {id.cruise}, station {id.station}, cast {id.cast}, sample {id.sample}"
}

pub type Samples { pub readonly all: List<Sample>, positions: Map<Identity, Size> }
  claim every at, sample in @all { @positions.get(sample.identity) == at }
  claim every identity, at in @positions { at < @all.size and @all[at].identity == identity }

  // No sample is there twice.
  claim every later in 0..@all.size {
    every earlier in 0..later { @all[earlier].identity != @all[later].identity }
  }

pub fn Samples.new() -> Samples { Samples { all: [], positions: Map() } }

pub fn Samples.add(edit self, take sample: Sample) {
  claim fails == any earlier in old @all { earlier.identity == (old sample).identity }
  claim @all == if succeeds { old @all + [old sample] } else { old @all }

  // A refusal names the two lines that really clash.
  claim if fails Duplicate(duplicate) { duplicate.identity == (old sample).identity }
  claim if fails Duplicate(duplicate) {
    duplicate.second_line == (old sample).line and any earlier in @all {
      earlier.identity == (old sample).identity and earlier.line == duplicate.first_line
    }
  }

  if @positions.get(sample.identity) is some(at) {
    fail Duplicate {
      identity: sample.identity,
      first_line: @all[at].line,
      second_line: sample.line,
    }
  }

  @positions[sample.identity] = @all.size
  @all.push(sample)
}
