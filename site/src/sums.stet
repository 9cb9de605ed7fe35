// Reads a sum as someone types it. A field that's tied to a number would refuse a "$".
import unicode
import ./people { Dollars }

// With `has_decimal_comma`, "20,50" is a sum too. "2,400" always means what it does when the page
// writes it, since no sum has three decimals.
pub fn read_sum(typed: Str, has_decimal_comma: Bool) -> Dollars? {
  text = unicode.trim(typed)
  number = in_ascii(unicode.trim(text.strip_prefix("$") else text))
  plain = if has_thousands(number) {
    number.replace(",", "")
  } else if has_decimal_comma {
    number.replace(",", ".")
  } else {
    number
  }

  // "2.400" may be meant as thousands, so it mustn't be read as $2.40.
  if plain.cut('.').1 is some(cents) and cents.size > 2 { return none }
  Dollars.read(plain)
}

// Some keyboards have their own digits and decimal point.
fn in_ascii(number: Str) -> Text {
  var plain = ""
  for char in number.chars {
    if unicode.digit_value(char) is some(digit) {
      plain.add("{digit}")
    } else {
      plain.push_char(if char is '\u{66b}' | '\u{ff0e}' { '.' } else { char })
    }
  }

  plain
}

// Whether the commas are placed as in 1,234,567, or in India's 12,34,567.
fn has_thousands(number: Str) -> Bool {
  (whole, cents) = (number.strip_prefix("+") else number).cut('.')
  (first, some(rest)) = whole.cut(',') else return false
  var sizes = rest.split(',').list().map(group => group.size)
  last = sizes.pop()

  1 <= first.size <= 3
    and not first.starts_with("0")
    and (sizes.all(size => size == 3) or sizes.all(size => size == 2))
    and last == 3
    and not (cents else "").has(',')
}
