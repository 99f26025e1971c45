// Rounds a value by its written digits. A float would hold only some of them, and would put a tie
// such as 2.675 just below the half.
import ./cells

pub type Places = Int where 0 <= it <= 9

// A reading such as -999.04 keeps its digits if rounding would make it pass for a missing one.
pub fn round_reading(cell: Str, places: Places) -> Text {
  rounded = round(cell, places)
  if cells.is_missing(rounded) { cell } else { rounded }
}

// A plain decimal with more than `places` digits after its point is rounded to that many, with a
// tie going away from zero. Any other cell is returned as it is.
fn round(cell: Str, places: Places) -> Text {
  is_negative = cell.starts_with("-")
  unsigned = if is_negative or cell.starts_with("+") { cell.bytes[1..] } else { cell.bytes }
  (whole, some(fraction)) = unsigned.cut('.') else return cell
  if fraction.size <= places or not are_digits(whole) or not are_digits(fraction) { return cell }

  var digits = whole + fraction[..places]
  if fraction[places] >= '5' { add_one(edit digits) }
  spell(is_negative, digits, places).into_text() else panic("a number is ASCII")
}

fn are_digits(bytes: [u8]) -> Bool { bytes.all(byte => byte.is_digit()) }

fn add_one(edit digits: List<u8>) {
  for at in reverse 0..digits.size {
    if digits[at] != '9' {
      digits[at] += 1
      return
    }

    digits[at] = '0'
  }

  digits.insert(0, '1')
}

// Writes the number that has these digits, of which the last `places` are decimals.
fn spell(is_negative: Bool, digits: [u8], places: Places) -> List<u8> {
  significant = digits.trim_start_chars("0")
  var number = List.filled(max(places + 1 - significant.size, 0), u8('0'))
  number.extend(significant)
  if places > 0 { number.insert(number.size - places, '.') }
  if is_negative and not significant.is_empty() { number.insert(0, '-') }
  number
}
