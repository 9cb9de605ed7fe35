import ./helpers { away, days, hand_to, march }
import ./model { Rota }

test "an absence and a handoff each include their first and last days" {
  person = Person {
    id: 1,
    name: "Ann",
    limit: 0,
    absences: [away(5, 9)],
    handoffs: [hand_to(2, 6, 7), hand_to(3, 8, 8)],
  }

  week = march(4).through(march(10))
  expect week.map(day => person.is_away(day)) == [false, true, true, true, true, true, false]
  expect week.map(day => person.handoff_on(day)?.stand_in else 0) == [0, 0, 2, 2, 3, 0, 0]
}

test "spans overlap if they share even one day" {
  expect days(1, 5).overlaps(days(5, 9)) and days(3, 4).overlaps(days(1, 9))
  expect not days(1, 5).overlaps(days(6, 9))
}

// Whether a day is outside any span, starts a new one, or continues the one before.
type Mark = outside | starts | continues

fn spans_of(marks: [Mark]) -> List<Span> {
  var spans = List<Span>()
  for at, mark in marks {
    if mark == :continues and at > 0 and marks[at - 1] != :outside {
      spans[spans.size - 1].last = march(at + 1)
    } else if mark != :outside {
      spans.push(days(at + 1, at + 1))
    }
  }

  spans
}

fn uncovered_by_walking(person: Person, from: Int, rota: Rota) -> Span? {
  for start in from..=9 {
    absence = person.absence_on(march(start)) else continue
    if person.handoff_on(march(start)) is not none { continue }
    var first: Int = start, last: Int = start
    while first > absence.days.first.day and person.handoff_on(march(first - 1)) is none {
      first -= 1
    }

    while last < absence.days.last.day and person.handoff_on(march(last + 1)) is none { last += 1 }
    for day in first..=last {
      if not rota.is_closed(day) { return days(first, last) }
    }
  }

  none
}

test "the next uncovered run is the one that a walk through the days finds" (
  absent: [Mark; 8],
  covered: [Mark; 8],
  is_reversed: Bool,
  rota: Rota,
) {
  var person = Person {
    id: 1,
    name: "Ann",
    limit: 0,
    absences: spans_of(absent).map(span => Absence { days: span, reason: :leave }),
    handoffs: spans_of(covered).map(span => Handoff { stand_in: 2, days: span }),
  }

  if is_reversed {
    person.absences.reverse()
    person.handoffs.reverse()
  }

  for day in 1..=9 {
    for it in [model.every_day, rota] {
      expect person.next_uncovered(march(day), model.schedule_of(it))
        == uncovered_by_walking(person, day, it)
    }
  }
}

test "an uncovered run, or a handoff, may last until the end of time" {
  end = Date { year: 9999, month: 12, day: 31 }
  rest = Span { first: march(6), last: end }
  var person = Person {
    id: 1,
    name: "Ann",
    limit: 0,
    absences: [Absence { days: Span { first: march(1), last: end }, reason: :leave }],
    handoffs: [hand_to(2, 3, 5)],
  }

  expect person.next_uncovered(march(2), Schedule {}) == days(1, 2)
    and person.next_uncovered(end, Schedule {}) == rest
  person.handoffs.push(Handoff { stand_in: 2, days: rest })
  expect person.next_uncovered(march(3), Schedule {}) is none
}
