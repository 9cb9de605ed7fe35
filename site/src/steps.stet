// Tells a trail in words, with a step for each desk that the request reached.
import time { Date }
import ./attempts { Attempt, Ending, Request }
import ./coverage { next_chance, signer_on }
import ./org { Org }
import ./people { Id, Limit, Person, Span }
import ./routing { Trail, highest_limit, project_lead }
import ./turns { end_of_time }
import ./weekdays { weekday_of }
import ./wording { dates, dollars, short_date }

const report_rule = "and nobody signs for someone above them."

pub table Outcome   | label: Str           | tone: Literal {
  away              | "Away"               | "warning"
  day_off           | "Day off"            | "warning"
  circle            | "In a circle"        | "danger"
  own_request       | "Own request"        | "danger"
  requesters_report | "Requester’s report" | "danger"
  over_limit        | "Over the limit"     | "danger"
  signs             | "Can sign"           | "success"
}

// A desk has no ending if the request goes on to its stand-in.
fn outcome_of(ending: Ending?, person: Person, day: Date) -> Outcome {
  match ending {
    none | some(:uncovered) => if person.has_day_off(day) { :day_off } else { :away }
    some(:circle) => :circle
    some(:own_request) => :own_request
    some(:requesters_report) => :requesters_report
    some(:over_limit) => :over_limit
    some(:signs) => :signs
  }
}

// `approver` is whose authority this is, and `depth` is how many handoffs away from them.
pub data Step {
  key number: Int,
  person: Person,
  approver: Id,
  depth: Int,
  role: Text,
  limit: Limit,
  outcome: Outcome,
  reason: Text,
  onward: Text?,
}

pub fn steps_of(org: Org, request: Request, trail: Trail) -> List<Step> {
  var steps = List<Step>()
  for turn, attempt in trail.attempts {
    for depth, stop in attempt.stops {
      is_last = depth == attempt.stops.size - 1
      steps.push(Step {
        number: steps.size + 1,
        person: stop.person,
        approver: attempt.approver().id,
        depth,
        role: role_of(org, request, attempt, depth),
        limit: stop.limit,
        outcome: outcome_of(if is_last { attempt.ending } else { none }, stop.person, request.day),
        reason: if is_last {
          why_it_ends(org, request, attempt)
        } else {
          why_away(org, stop.person, request.day)
        },
        onward: if is_last { onward_from(trail, turn) } else { none },
      })
    }
  }

  steps
}

fn role_of(org: Org, request: Request, attempt: Attempt, depth: Int) -> Text {
  if depth > 0 {
    return "Stands in for {attempt.stops[depth - 1].person.name}"
  }

  approver = attempt.approver().id
  if request.project is some(project) and project_lead(org, request) == approver {
    return "Leads {project}, by a dotted line"
  }

  below = org.managers_of(request.requester).first_where(id => org.person(id).manager == approver)
  "Manages {org.person(below else request.requester).name}"
}

fn why_it_ends(org: Org, request: Request, attempt: Attempt) -> Text {
  stop = attempt.last()
  match attempt.ending {
    :signs => "Is in, and may sign up to {dollars(stop.limit)}.{source_of_limit(attempt)}"
    :over_limit => "Is in, but may sign only up to {dollars(stop.limit)}.{source_of_limit(attempt)}"
    :own_request => "Nobody approves their own request, even as a stand-in."
    :requesters_report => "Reports to {way_up(org, stop.person, request.requester)}, {report_rule}"
    :uncovered => why_away(org, stop.person, request.day)
    :circle =>
      "{why_away(org, stop.person, request.day)} That leads back to a desk it has already left."
  }
}

// Names the requester, and the report's own manager if that's someone else.
fn way_up(org: Org, person: Person, requester: Id) -> Text {
  manager = person.manager else panic("a report has a manager")
  through = if manager == requester { "" } else { " through {org.person(manager).name}" }
  "{org.person(requester).name}{through}"
}

// This is blank if the limit is the person's own.
fn source_of_limit(attempt: Attempt) -> Text {
  last = attempt.last()
  if last.limit == last.person.limit { return "" }
  depth =
    attempt.stops.find_where(stop => stop.limit == last.limit) else panic("the last one has it")
  holder = attempt.stops[depth].person
  if holder.limit == last.limit {
    " That’s {holder.name}’s limit, and a handoff never raises it."
  } else {
    " That’s the cap on {attempt.stops[depth - 1].person.name}’s handoff."
  }
}

fn why_away(org: Org, person: Person, day: Date) -> Text {
  require person.is_away(day)

  away = person.absence_on(day).map(it => "Is {it.reason.phrase} {dates(it.days, day)}")
    else "Has {weekday_of(day).label}s off"
  handoff = person.handoff_on(day)
    else return "{away}, with no stand-in that day.{missed_handoff(org, person, day)}"

  cap = handoff.cap.map(sum => ", capped at {dollars(sum)}") else ""
  "{away}, and hands off to {org.person(handoff.stand_in).name} for {dates(handoff.days, day)}{cap}."
}

// Mentions the nearest handoff that covers another part of the same absence, if there is one.
fn missed_handoff(org: Org, person: Person, day: Date) -> Text {
  absence = person.absence_on(day) else return ""
  others = person.handoffs.filter(handoff => handoff.days.overlaps(absence.days))
  nearest = others.min_by(handoff => days_outside(handoff.days, day)) else return ""

  subject = " The handoff to {org.person(nearest.stand_in).name}"
  if nearest.days.last < day {
    "{subject} ended on {short_date(nearest.days.last, day)}."
  } else {
    "{subject} doesn’t start until {short_date(nearest.days.first, day)}."
  }
}

fn days_outside(span: Span, day: Date) -> Int {
  max(time.days_between(day, span.first), time.days_between(span.last, day))
}

fn onward_from(trail: Trail, turn: Int) -> Text? {
  if trail.attempts[turn].ending == :signs { return none }
  next = trail.attempts.get(turn + 1) else return "There’s nobody else to ask"
  "On to the next manager, {next.approver().name}"
}

// This is for a request that nobody can sign, on its own day or on any later one.
pub fn why_waiting_fails(org: Org, request: Request) -> Text {
  highest = highest_limit(org, request)
  if project_lead(org, request) is some(id) and org.is_below(id, request.requester) {
    lead = org.person(id)
    why = "{lead.name} reports to {way_up(org, lead, request.requester)}, {report_rule}"
    limit = highest else return "Waiting won’t help. {why} There’s no manager to ask."
    return "Waiting won’t help. {why} {shortfall(org, request, limit, "the other approvers")}"
  }

  limit = highest else return "There’s no manager to ask, and nobody approves their own request."
  "Waiting won’t help. {shortfall(org, request, limit, "the approvers")}"
}

fn shortfall(org: Org, request: Request, highest: Limit, among: Str) -> Text {
  if request.amount > highest {
    return "The highest limit among {among} is {dollars(highest)}."
  }

  // An absence or a holiday can run to the last day that there is.
  open = org.never_closed()
  if signer_on(open, request, request.day) is none and next_chance(open, request) is none {
    "Everyone who could sign is away from then on."
  } else if request.day.plus_days(1) is some(first)
      and org.schedule.works_during(Span { first, last: end_of_time }) {
    "Everyone who could sign is away on every later working day."
  } else {
    "There’s no later working day."
  }
}
