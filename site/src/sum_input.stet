// The field that each sum is typed into.
import browser
import ./people { Dollars }
import ./sums { read_sum }

// A phone's keypad may have only its own language's decimal mark. `locale` gives the page's.
var has_decimal_comma = writes_decimal_comma(navigator.language)

fn writes_decimal_comma(language: Str) -> Bool {
  // Some systems give a tag that the browser itself refuses, such as "en-US@posix".
  format = NumberFormat(language) catch _ { return false }
  format.format(0.5).has(',')
}

pub fn sum_in(typed: Str) -> Dollars? { read_sum(typed, @has_decimal_comma) }

pub view SumInput(label: Str, edit typed: Text, is_readable: Bool) {
  <span class="input">
    <span aria-hidden="true">"$"</span>
    <input
      aria-label={label}
      inputmode="decimal"
      aria-invalid={not is_readable and not @typed.is_blank()}
      value={edit @typed}
    />
  </span>
}
