import ./helpers { march }
import ./routing { route }

fn endings(story: Story, today: Date) -> List<Text> {
  trail = route(company(today), story.request(today))
  trail.attempts.map(attempt => "{attempt.last().person.name} {attempt.ending.name}")
}

test "each story shows what its label promises, on any day of the week" {
  today = march(each(1..=7))
  expect endings(:deputy, today) == ["Wen Zhao signs"]
  expect endings(:own, today) == ["Sam Okafor own_request", "Marcus Bell signs"]
  expect endings(:circle, today) == ["Wen Zhao circle", "Marcus Bell signs"]
  expect endings(:limit, today) == ["Wen Zhao over_limit", "Marcus Bell signs"]
  expect endings(:dotted, today) == ["Noor Haddad signs"]
  expect endings(:gap, today)
    == ["Priya Raman uncovered", "Marcus Bell uncovered", "Helena Voss uncovered"]
}

test "the sample stays the same from Monday to Sunday, and then moves on" {
  expect company(march(7)) == company(march(1)) and company(march(8)) != company(march(7))
  expect Story.own.request(march(6)).day == march(8)
}
