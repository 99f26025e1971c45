fn sample_on(line: Int, identity: Identity) -> Sample { Sample { line, identity, cells: [] } }

test "a repeat names both lines, however far apart they are" {
  var samples = Samples.new()
  for number in 1..=36 {
    samples.add(sample_on(number + 3, Identity.of("A", "1", "1", "{number}")))
  }

  repeat = Identity.of("A", "1", "1", "2")
  expect samples.add(sample_on(40, repeat)) fails Duplicate {
    identity: repeat,
    first_line: 5,
    second_line: 40,
  }
}

test "a difference in any one part makes another sample" {
  var samples = Samples.new()
  samples.add(sample_on(4, Identity.of("A", "1", "1", "1")))
  samples.add(sample_on(5, Identity.of("B", "1", "1", "1")))
  samples.add(sample_on(6, Identity.of("A", "2", "1", "1")))
  samples.add(sample_on(7, Identity.of("A", "1", "2", "1")))
  samples.add(sample_on(8, Identity.of("A", "1", "1", "2")))
  expect samples.all.size == 5
}

test "the parts of an identity don't run together" {
  expect Identity.of("A", "11", "1", "1") != Identity.of("A", "1", "11", "1")
}

test "only zeros that pad a whole number are ignored" {
  expect Identity.of("A", "007", "01", "00") == Identity.of("A", "7", "1", "0")
  expect Identity.of("01", "1", "1", "1") != Identity.of("1", "1", "1", "1")
  label = each("0", "70", "07A", "07.10")
  expect without_leading_zeros(label) == label
}
