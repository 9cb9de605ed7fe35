import ./helpers { march }
import ./routing { route }

fn endings(story: Story) -> List<Text> {
  trail = route(company(march(3)), story.request(march(3)))
  trail.attempts.map(attempt => "{attempt.last().person.name} {attempt.ending.name}")
}

test "each story shows what its label promises" {
  expect endings(:deputy) == ["Wen Zhao signs"]
  expect endings(:own) == ["Sam Okafor own_request", "Marcus Bell signs"]
  expect endings(:circle) == ["Wen Zhao circle", "Marcus Bell signs"]
  expect endings(:limit) == ["Wen Zhao over_limit", "Marcus Bell signs"]
  expect endings(:dotted) == ["Noor Haddad signs"]
  expect endings(:gap)
    == ["Priya Raman uncovered", "Marcus Bell uncovered", "Helena Voss uncovered"]
}
