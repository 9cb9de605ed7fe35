import test_tabs { css }
import ./page_helpers { open_at }

with test_tabs

test "the chart has a phone's layout in a window that's narrow, or short with one column" {
  set_time_limit(120s)
  (window, is_a_phone) = each(
    ((639, 900), true),
    ((1151, 499), true),
    ((640, 900), false),
    ((1152, 499), false),
    ((1151, 500), false),
  )
  expect open_at(window).count(css(".screenful.phone")) == (if is_a_phone { 1 } else { 0 })
}

test "the calendar has a row for each week only in a narrow window" {
  set_time_limit(120s)
  (window, rows) = each(((639, 900), 4), ((640, 900), 1), ((844, 390), 1))
  expect open_at(window).count(css(".strip")) == rows
}

test "app.css changes the page's margin and its columns at those same widths" {
  set_time_limit(120s)
  (width, margin, is_beside) =
    each((639, 12.0, false), (640, 24.0, false), (1151, 24.0, false), (1152, 24.0, true))
  tab = open_at((width, 900))
  (request, answer) = (tab.bounding_box(css(".request")), tab.bounding_box(css(".answer")))
  expect request.x == margin and (answer.x > request.x) == is_beside
}
