// Rounds a value by its written digits. A float would hold only some of them, and would put a tie
// such as 2.675 just below the half.
import ./cells

pub type Places = Int where 0 <= it <= 9

// The digits before a number's point, and those after it.
pub spec fn whole_of(cell: [u8]) -> [u8] { without_sign(cell).cut('.').0 }
pub spec fn fraction_of(cell: [u8]) -> [u8] { without_sign(cell).cut('.').1 else [] }

spec fn without_sign(cell: [u8]) -> [u8] {
  if cell.starts_with("-") or cell.starts_with("+") { cell[1..] } else { cell }
}

pub spec fn all_digits(bytes: [u8]) -> Bool {
  every byte in bytes { '0' <= byte <= '9' }
}

pub spec fn is_number(cell: [u8]) -> Bool {
  all_digits(whole_of(cell)) and all_digits(fraction_of(cell))
}

// All of a number's digits, read without its sign or its point, so -1.80 gives 180.
pub spec fn significand_of(cell: [u8]) -> Int {
  value_of_digits(whole_of(cell) + fraction_of(cell), 10)
}

// What rounding gives, by exact arithmetic.
pub spec fn rounded_for(cell: [u8], places: Places) -> [u8] {
  opaque
  if not is_number(cell) or fraction_of(cell).size <= places { return cell }

  scale = Int(10).power(fraction_of(cell).size - places)
  spelling_of(cell.starts_with("-"), (2 * significand_of(cell) + scale) / (2 * scale), places)
}

pub spec fn spelling_of(is_negative: Bool, significand: Int, places: Places) -> [u8] {
  opaque
  digits = zero_padded(significand, places + 1)
  point = digits.size - places
  number = if places == 0 { digits } else { digits[..point] + "." + digits[point..] }
  if is_negative and significand != 0 { "-" + number } else { number }
}

pub spec fn reading_for(cell: Text, places: Places) -> Text {
  opaque

  claim (result == "") == (cell == "")

  rounded = rounded_for(cell.bytes, places)
  if cells.is_absent(rounded) { cell } else { rounded }
}

// A reading such as -999.04 keeps its digits if rounding would make it pass for a missing one.
pub fn round_reading(cell: Str, places: Places) -> Text {
  claim result == reading_for(cell, places)

  rounded = round(cell, places)
  if cells.is_missing(rounded) { cell } else { rounded }
}

// A plain decimal with more than `places` digits after its point is rounded to that many, with a
// tie going away from zero. Any other cell is returned as it is.
fn round(cell: Str, places: Places) -> Text {
  claim result == rounded_for(cell.bytes, places)

  is_negative = cell.starts_with("-")
  unsigned = if is_negative or cell.starts_with("+") { cell.bytes[1..] } else { cell.bytes }
  (whole, some(fraction)) = unsigned.cut('.') else return cell
  if fraction.size <= places or not are_digits(whole) or not are_digits(fraction) { return cell }

  proof the_next_digit_decides(whole + fraction[..places], fraction[places..])
  var digits = whole + fraction[..places]
  if fraction[places] >= '5' { add_one(edit digits) }
  spell(is_negative, digits, places).into_text() else panic("a number is ASCII")
}

fn are_digits(bytes: [u8]) -> Bool { bytes.all(byte => byte.is_digit()) }

fn add_one(edit digits: List<u8>) {
  proved require all_digits(digits)
  claim all_digits(digits)
  claim value_of_digits(digits, 10) == value_of_digits(old digits, 10) + 1

  for at in reverse 0..digits.size {
    // The carry has turned the nines at the end into zeros.
    invariant every done in at..digits.size { digits[done] == '0' and (old digits)[done] == '9' }

    if digits[at] != '9' {
      digits[at] += 1
      proof nines_carry(old digits, digits, digits.size - at - 1)
      return
    }

    digits[at] = '0'
  }

  digits.insert(0, '1')
  proof nines_carry(old digits, digits, (old digits).size)
}

// Writes the number that has these digits, of which the last `places` are decimals.
fn spell(is_negative: Bool, digits: [u8], places: Places) -> List<u8> {
  proved require all_digits(digits)
  claim result == spelling_of(is_negative, value_of_digits(digits, 10), places)

  significant = digits.trim_start_chars("0")
  proof zeros_add_nothing(digits[..digits.size - significant.size], significant)
  proof one_decimal(significant)
  var number = List.filled(max(places + 1 - significant.size, 0), u8('0'))
  number.extend(significant)
  prove number == zero_padded(value_of_digits(digits, 10), places + 1)
  if places > 0 { number.insert(number.size - places, '.') }
  if is_negative and not significant.is_empty() { number.insert(0, '-') }
  number
}

// What's dropped comes to half a unit or more exactly when its first digit is 5 or more.
proof fn the_next_digit_decides(kept: [u8], dropped: [u8]) {
  require all_digits(dropped) and dropped.size > 0

  spec scale = Int(10).power(dropped.size)
  claim (2 * value_of_digits(kept + dropped, 10) + scale) / (2 * scale)
    == value_of_digits(kept, 10) + (if dropped[0] >= '5' { 1 } else { 0 })

  digits_join(dropped[..1], dropped[1..])
  digits_are_bounded(dropped[1..])
  prove value_of_digits(dropped[..1], 10) == dropped[0] - '0'
}

proof fn digits_join(first: [u8], second: [u8]) {
  decreases second.size
  claim value_of_digits(first + second, 10)
    == value_of_digits(first, 10) * Int(10).power(second.size) + value_of_digits(second, 10)

  if second.size > 0 { digits_join(first, second[..second.size - 1]) }
}

proof fn digits_are_bounded(digits: [u8]) {
  require all_digits(digits)
  decreases digits.size
  claim value_of_digits(digits, 10) < Int(10).power(digits.size)

  if digits.size > 0 { digits_are_bounded(digits[..digits.size - 1]) }
}

pub proof fn zeros_add_nothing(zeros: [u8], digits: [u8]) {
  require every byte in zeros { byte == '0' }
  decreases zeros.size
  claim value_of_digits(zeros + digits, 10) == value_of_digits(digits, 10)

  digits_join(zeros, digits)
  if zeros.size > 0 { zeros_add_nothing(zeros[..zeros.size - 1], []) }
}

// If the last `count` nines become zeros, and what's before them grows by one, so does the whole.
proof fn nines_carry(before: [u8], after: [u8], count: Int) {
  require 0 <= count <= before.size and count <= after.size
  require every at in before.size - count..before.size { before[at] == '9' }
  require every at in after.size - count..after.size { after[at] == '0' }
  require value_of_digits(after[..after.size - count], 10)
    == value_of_digits(before[..before.size - count], 10) + 1
  decreases count
  claim value_of_digits(after, 10) == value_of_digits(before, 10) + 1

  if count > 0 {
    nines_carry(before[..before.size - 1], after[..after.size - 1], count - 1)
  }
}
