// The company that the page starts with. Its dates count from this week's Monday, so it's never out
// of date, and each of its cases always falls on the same weekday.
import time { Date }
import ./attempts { Amount, Request }
import ./org { Org }
import ./people { Absence, DottedLine, Handoff, Id, Limit, Person, Reason, Span }
import ./schedule { Holiday, Schedule, monday_to_friday }

table Staff | full_name: Str   | title: Str         | limit: Limit {
  helena    | "Helena Voss"    | "Chief executive"  | 100_000
  ingrid    | "Ingrid Solberg" | "Finance director" | 50_000
  marcus    | "Marcus Bell"    | "Head of product"  | 25_000
  priya     | "Priya Raman"    | "Design manager"   | 5_000
  wen       | "Wen Zhao"       | "Hardware manager" | 10_000
  tomas     | "Tomás Reyes"    | "Deputy manager"   | 3_000
  sam       | "Sam Okafor"     | "Senior designer"  | 2_500
  jonas     | "Jonas Berg"     | "Model maker"      | 0
  amara     | "Amara Diallo"   | "Design intern"    | 0
  noor      | "Noor Haddad"    | "Staff engineer"   | 4_000
  felix     | "Felix Novak"    | "Engineer"         | 500
  grace     | "Grace Kim"      | "Controller"       | 15_000
}

table manager_of(staff: Staff) -> Staff? {
  :helena            => none
  :ingrid or :marcus => :helena
  :priya or :wen     => :marcus
  :tomas or :sam     => :priya
  :jonas or :amara   => :sam
  :noor or :felix    => :wen
  :grace             => :ingrid
}

pub const requester: Id = Int(Staff.sam)
pub const amount: Amount = 2_400

pub fn company(today: Date) -> Org {
  people = Staff.all.map(staff => Person {
    id: Int(staff),
    name: staff.full_name,
    title: staff.title,
    manager: manager_of(staff).map(manager => Int(manager)),
    limit: staff.limit,
    days_off: if staff == :grace { [:friday] } else { [] },
    absences: absences_of(staff, today),
    handoffs: handoffs_of(staff, today),
    dotted_lines: dotted_lines_of(staff),
  })

  founders_day = Holiday { name: "Founders’ Day", days: span(today, 25, 25) }
  schedule = Schedule { week: monday_to_friday, holidays: [founders_day] }
  Org.of(people, schedule: schedule) catch _ { panic("the sample has no problems") }
}

fn absences_of(staff: Staff, today: Date) -> List<Absence> {
  match staff {
    :helena => [away(today, 16, 22, :travel)]
    :marcus => [away(today, 14, 18, :travel)]
    :priya => [away(today, -2, 12, :vacation), away(today, 16, 19, :travel)]
    :wen => [away(today, 8, 10, :travel)]
    :tomas => [away(today, -1, 2, :training)]
    :noor => [away(today, 3, 6, :leave)]
    else => []
  }
}

fn handoffs_of(staff: Staff, today: Date) -> List<Handoff> {
  match staff {
    :helena => [Handoff { ..hand_to(:ingrid, today, 19, 22), cap: 30_000 }]
    :marcus => [hand_to(:wen, today, 14, 15)]
    :priya => [
      hand_to(:tomas, today, -2, 4),
      hand_to(:sam, today, 5, 7),
      hand_to(:wen, today, 8, 12),
    ]
    :wen => [hand_to(:priya, today, 8, 10)]
    :tomas => [hand_to(:wen, today, -1, 2)]
    :noor => [hand_to(:felix, today, 3, 6)]
    else => []
  }
}

fn dotted_lines_of(staff: Staff) -> List<DottedLine> {
  match staff {
    :sam | :felix => [DottedLine { project: "Lighthouse", lead: Int(Staff.noor) }]
    :tomas => [DottedLine { project: "Annual report", lead: Int(Staff.grace) }]
    else => []
  }
}

// Requests that each show one of the rules at work.
pub table Story | label: Str               | from_monday: Int | sum: Amount | project: Str? {
  deputy        | "The deputy is away too" | 0                | amount      | none
  own           | "Sam is the stand-in"    | 7                | amount      | none
  circle        | "Stand-ins in a circle"  | 9                | amount      | none
  limit         | "A borrowed limit"       | 11               | 7_500       | none
  dotted        | "A dotted line"          | 0                | amount      | "Lighthouse"
  gap           | "Nobody’s in"            | 17               | amount      | none
}

pub fn Story.request(self, today: Date) -> Request {
  Request { requester, amount: @sum, day: after_monday(today, @from_monday), project: @project }
}

fn away(today: Date, first: Int, last: Int, reason: Reason) -> Absence {
  Absence { days: span(today, first, last), reason }
}

fn hand_to(stand_in: Staff, today: Date, first: Int, last: Int) -> Handoff {
  Handoff { stand_in: Int(stand_in), days: span(today, first, last) }
}

fn span(today: Date, first: Int, last: Int) -> Span {
  Span { first: after_monday(today, first), last: after_monday(today, last) }
}

fn after_monday(today: Date, days: Int) -> Date {
  today.monday().plus_days(days) else panic("today is far from the year 9999")
}
