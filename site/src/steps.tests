import messages
import ./helpers { cleo, dev, march, small_org }
import ./people { Absence }
import ./routing { route }
import ./sample { Story }
import ./schedule { Holiday }

with Intl = messages.English {}

fn story(which: Story) -> Request { which.request(march(1)) }

fn told(request: Request) -> List<Step> {
  org = sample.company(march(1))
  steps_of(org, request, route(org, request))
}

test "each handoff is told with its dates, and the limit with its source" {
  steps = told(story(:deputy))
  expect steps.map(step => step.role)
    == ["Manages Sam Okafor", "Stands in for Priya Raman", "Stands in for Tomás Reyes"]
  expect steps.map(step => step.reason) == [
    "Is on vacation Feb 27 – Mar 13, and hands off to Tomás Reyes for Feb 27 – Mar 5.",
    "Is in training Feb 28 – Mar 3, and hands off to Wen Zhao for Feb 28 – Mar 3.",
    "Is in, and may sign up to $3,000. That’s Tomás Reyes’s limit, and a handoff never raises it.",
  ]
  expect steps.all(step => step.onward is none)
}

test "a circle is named, and so is the manager who gets the request" {
  steps = told(story(:circle))
  expect steps.map(step => step.outcome) == [:away, :circle, :signs]
  expect steps[1].reason.ends_with(
    "Priya Raman for Mar 9 – Mar 11. That leads back to a desk it has already left."
  )
  expect steps[1].onward == "On to the next manager, Marcus Bell"
  expect (steps[2].role, steps[2].reason)
    == ("Manages Priya Raman", "Is in, and may sign up to $25,000.")
}

test "a handoff that just misses the day is mentioned, unless it's for another absence" {
  steps = told(story(:gap))
  expect steps.map(step => step.reason) == [
    "Is traveling Mar 17 – Mar 20, with no stand-in that day.",
    "Is traveling Mar 15 – Mar 19, with no stand-in that day. The handoff to Wen Zhao ended on Mar 16.",
    "Is traveling Mar 17 – Mar 23, with no stand-in that day. The handoff to Ingrid Solberg doesn’t start until Mar 20.",
  ]
  expect steps[2].onward == "There’s nobody else to ask"
}

test "a cap is put down to whoever set it" {
  steps = told(Request { requester: sample.requester, amount: 30_000.50, day: march(22) })
  expect steps[2].reason.ends_with("for Mar 20 – Mar 23, capped at $30,000.")
  expect steps[3].reason
    == "Is in, but may sign only up to $30,000. That’s the cap on Helena Voss’s handoff."
}

test "the reason that waiting won't help tells closed days from time away" {
  // Only Cleo signs for Dev. Each number is when something starts that never ends.
  (closed_from, away_from, reason) = each(
    (some(5), none, "There’s no later working day."),
    (some(6), some(5), "Everyone who could sign is away from then on."),
    (some(5), some(6), "There’s no later working day."),
    (none, some(8), "Everyone who could sign is away on every later working day."),
    (none, some(5), "Everyone who could sign is away from then on."),
  )
  var org = small_org()
  org.reschedule(:week(copy org.schedule.week, [:monday]))
  if closed_from is some(day) {
    org.reschedule(:holiday(none, Holiday { name: "Rest", days: forever_from(day) }))
  }

  if away_from is some(day) {
    org.apply(cleo, :absence(none, Absence { days: forever_from(day), reason: :leave }))
  }

  request = Request { requester: dev, amount: 1, day: march(5) }
  expect next_chance(org, request) is none
  expect why_waiting_fails(org, request) == "Waiting won’t help. {reason}"
}

fn forever_from(day: Int) -> Span { Span { first: march(day), last: end_of_time } }
