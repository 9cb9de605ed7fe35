import messages
import ./people { Limit }
import ./wording { dollars }

with Intl = messages.English {}

test "any sum reads back as the page writes it, or as a field starts with it" (
  sum: Limit,
  has_decimal_comma: Bool,
) {
  expect read_sum(dollars(sum), has_decimal_comma) == sum
  expect read_sum("{sum}", has_decimal_comma) == sum
  expect read_sum("${dollars(sum)}", has_decimal_comma) is none
}

test "a sum is the same with a dollar sign as without" {
  (typed, cents) = each(
    ("2400", 240_000),
    ("1,234.5 ", 123_450),
    ("+1,234", 123_400),
    ("1,23,456", 12_345_600),
    (".5", 50),
    ("5.", 500),
    ("１２．５", 1_250),
    ("٢٫٥", 250),
  )
  expect read_sum("{each("", "$", " $ ")}{typed}", each(false, true)) == Dollars.units(cents)
}

test "a slip of the hand isn't read as some other sum" {
  typed = each(
    "",
    "5$",
    "2k",
    "2.400",
    "1.005",
    "0,500",
    ",500",
    "1234,567",
    "1,2345",
    "1,,234",
    "1,234,56,789",
    "1,234.5,0",
    "1.234,50",
    "1 234",
    "92233720368547758.08",
  )
  expect read_sum("{each("", "$")}{typed}", each(false, true)) is none
}

test "a comma marks cents only for someone who writes them that way" {
  expect read_sum("$20,50", true) == 20.50 and read_sum("$20,50", false) is none
}
