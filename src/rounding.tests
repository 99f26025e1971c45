test "a tie goes away from zero, going by the written digits" {
  expect round("2.675", 2) == "2.68"
  expect round("-1.805", 2) == "-1.81"
  expect round("1.005", 2) == "1.01"
  expect round("0.1235", 3) == "0.124"
  expect round("2.5", 0) == "3"
  expect round("-2.5", 0) == "-3"
}

test "what's just short of a tie goes toward zero" {
  expect round("0.12499999999999999999", 2) == "0.12"
  expect round("1.49", 0) == "1"
}

test "a carry can cross the point and add a digit" {
  expect round("9.996", 2) == "10.00"
  expect round("99.50", 0) == "100"
  expect round("-.9999999995", 9) == "-1.000000000"
}

test "a rounded value has exactly that many decimals, and no point if that's none" {
  expect round("34.9000", 2) == "34.90"
  expect round("12.0", 0) == "12"
}

test "a rounded value has no plus or needless zeros, and a digit before its point" {
  expect round("+007.25", 1) == "7.3"
  expect round("+007.254", 2) == "7.25"
  expect round("-.005", 2) == "-0.01"
  expect round(".5", 0) == "1"
  expect round(".4", 0) == "0"
}

test "a value that rounds to zero has no minus" {
  expect round("-.04", 1) == "0.0"
  expect round("-0.004", 2) == "0.00"
  expect round("-0.4", 0) == "0"
}

test "there's no limit on the digits" {
  expect round("12345678901234567890.125", 2) == "12345678901234567890.13"
  expect round("{"9".repeat(10_000)}.{"9".repeat(10_000)}", 1) == "1{"0".repeat(10_000)}.0"
}

test "a value with no more decimals than that is left as it is" {
  cell = each("35", "007", "+07.5", "-0.000", ".125")
  expect round(cell, 3) == cell
}

test "what isn't a plain decimal is left as it is" {
  places: Places = each(0, 3)
  for cell in ["", ".", "-", "+.", "5.", "n/a", "NaN", "1.5678E-03", "<0.0125", "1.2.3456"] {
    expect round(cell, places) == cell
  }

  for cell in ["+-1.2345", "- 1.2345", "1.2345x", "\u{2212}1.8055", "1.234\u{ff15}"] {
    expect round(cell, places) == cell
  }
}

// This works the answer out with integers, and not digit by digit.
test "agrees with arithmetic" (whole: u16, fraction: u32, places: Places) {
  (sign, zeros) = (each("", "+", "-"), each("", "00"))
  cell = "{sign}{zeros}{whole}.{Int(fraction).zero_pad(10)}"
  (dropped, one) = (Int(10).pow(10 - places), Int(10).pow(places))
  significand = (Int(whole) * 10_000_000_000 + fraction + dropped / 2) / dropped
  minus = if sign == "-" and significand > 0 { "-" } else { "" }
  decimals = if places == 0 { "" } else { ".{(significand % one).zero_pad(places)}" }
  expect round(cell, places) == "{minus}{significand / one}{decimals}"
}

test "a reading that would round to the fill value keeps its digits" {
  expect round_reading("-999.04", 1) == "-999.04"
  expect round_reading("-998.95", 1) == "-998.95"
  expect round_reading("-0998.5", 0) == "-0998.5"
  expect round_reading("-999.0000000004", 9) == "-999.0000000004"
}

test "a reading that only comes close to the fill value is rounded" {
  expect round_reading("999.04", 1) == "999.0"
  expect round_reading("-999.0000000005", 9) == "-999.000000001"
  expect round_reading("-998.9999999994", 9) == "-998.999999999"
}

test "of the readings near the fill value, only those that would round to it are left" {
  places: Places = each(0..=3)
  half = 5 * Int(10).pow(3 - places)
  for number in 9_980_000..10_000_000 {
    cell = "-{number / 10_000}.{(number % 10_000).zero_pad(4)}"
    would_be_fill = 9_990_000 - half <= number < 9_990_000 + half
    expect round_reading(cell, places) == if would_be_fill { cell } else { round(cell, places) }
  }
}
