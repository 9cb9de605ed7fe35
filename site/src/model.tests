// A plain model of who signs, and the small charts that it's tried on. They have few people, days
// and sums, so that ties and circles are common.
import ./attempts { Request }
import ./helpers { away, hand_to, holiday, march }
import ./org { Org }
import ./people { Dollars, DottedLine, Limit, Person }
import ./schedule { Schedule }
import ./weekdays { Weekday }

pub const project = "Kite"

pub type Seat = Int where 0 <= it <= 4
pub type Day = Int where 1 <= it <= 3
pub type Cents = Int where 0 <= it <= 3
pub type Price = Int where 1 <= it <= 3
pub data Cover { stand_in: Seat, from: Day, to: Day, cap: Cents? }
pub data Desk { boss: Seat, lead: Seat, limit: Cents, is_away: [Bool; 3], cover: Cover }
pub data Question { requester: Seat, cents: Price, day: Day, is_for_project: Bool }

// When people work. March 1 is a Monday, and a weekday is taken off if its die shows 4.
pub type Die = Int where 1 <= it <= 4
pub type FarDay = Int where 1 <= it <= 12
pub data Break { from: FarDay, to: FarDay }
pub data Rota { always_worked: Weekday, week: [Die; 7], holiday: Break?, own: [[Die; 7]; 5] }

pub const every_day = Rota { always_worked: :monday, week: [1; 7], holiday: none, own: [[1; 7]; 5] }

// Every week is the same from the 13th, so a search can stop here.
pub const horizon = 19

pub fn Rota.is_closed(self, day: Int) -> Bool {
  weekday = (day - 1) % 7
  if @week[weekday] == 4 and weekday != Int(@always_worked) { return true }
  @holiday is some(Break { from, to }) and from <= day <= to
}

pub fn Question.request(self) -> Request {
  Request {
    requester: @requester,
    amount: Dollars.units(@cents),
    day: march(@day),
    project: if @is_for_project { project } else { none },
  }
}

pub fn all_questions() -> List<Question> {
  var questions = List<Question>()
  for requester in 0..5 {
    for cents in 1..=3 {
      for day in 1..=3 {
        for is_for_project in [false, true] {
          questions.push(Question { requester, cents, day, is_for_project })
        }
      }
    }
  }

  questions
}

pub fn schedule_of(rota: Rota) -> Schedule {
  var schedule = Schedule {}
  schedule.week.retain(it => rota.week[Int(it)] != 4 or it == rota.always_worked)
  if rota.holiday is some(Break { from, to }) and from <= to {
    schedule.holidays.push(holiday(from, to))
  }

  schedule
}

pub fn org_of(desks: [Desk], rota: Rota = every_day) -> Org {
  staff = List.filled_by(desks.size, seat => Person {
    ..person_at(seat, desks[seat]),
    days_off: Weekday.all.filter(it => rota.own[seat][Int(it)] == 4),
  })

  Org.of(staff, schedule: schedule_of(rota))
}

fn person_at(seat: Int, desk: Desk) -> Person {
  Cover { stand_in, from, to, cap } = desk.cover
  var person = Person { id: seat, name: "P{seat}", limit: Dollars.units(desk.limit) }
  if seat > 0 { person.manager = desk.boss % seat }
  if desk.lead != seat {
    person.dotted_lines.push(DottedLine { project, lead: desk.lead })
  }

  for day in 1..=3 {
    if desk.is_away[day - 1] { person.absences.push(away(day, day)) }
  }

  if stand_in != seat {
    person.handoffs.push(
      hand_to(
        stand_in,
        min(from, to),
        max(from, to),
        cap: cap.map(cents => Limit(Dollars.units(cents))),
      )
    )
  }

  person
}

pub fn signer_on(desks: [Desk], question: Question, day: Int, rota: Rota = every_day) -> Int? {
  if rota.is_closed(day) { return none }
  var approver: Int = question.requester
  if question.is_for_project
      and signer_for(desks, rota, question, day, desks[approver].lead) is some(seat) {
    return seat
  }

  while approver > 0 {
    approver = desks[approver].boss % approver
    if signer_for(desks, rota, question, day, approver) is some(seat) { return seat }
  }

  none
}

pub fn is_under(desks: [Desk], seat: Int, senior: Int) -> Bool {
  if seat == 0 { return false }
  boss = desks[seat].boss % seat
  boss == senior or is_under(desks, boss, senior)
}

// This notices no circles and carries no limit along. It just gives up after ten desks.
fn signer_for(desks: [Desk], rota: Rota, question: Question, day: Int, approver: Int) -> Int? {
  Question { requester, cents, .. } = question
  var seat = approver
  for _ in 0..10 {
    Desk { limit, is_away, cover, .. } = desks[seat]
    if seat == requester or is_under(desks, seat, requester) or cents > limit { break }
    is_off = rota.own[seat][(day - 1) % 7] == 4
    if not is_off and (day > 3 or not is_away[day - 1]) { return seat }
    if day < min(cover.from, cover.to) or day > max(cover.from, cover.to) { break }
    if cents > (cover.cap else cents) { break }
    seat = cover.stand_in
  }

  none
}

// Who's away and who should stand in. This tries each handoff in turn, and sees who then signs.
pub fn suggestion(desks: [Desk], question: Question, rota: Rota) -> (Int, Int)? {
  day = question.day
  if signer_on(desks, question, day, rota: rota) is not none { return none }
  for approver in approvers_of(desks, question) {
    owner = uncovered_from(desks, rota, day, approver) else continue

    // The names are in the order of the seats.
    for seat in List.filled_by(5, at => at).sorted_by(at => (desks[at].limit, at)) {
      var tried: List<Desk> = desks
      tried[owner].cover = Cover { stand_in: seat, from: day, to: day, cap: none }
      if not rota.is_closed(day) and signer_for(tried, rota, question, day, approver) == seat {
        return (owner, seat)
      }
    }
  }

  none
}

fn approvers_of(desks: [Desk], question: Question) -> List<Int> {
  var seat: Int = question.requester
  var line: List<Int> = if question.is_for_project { [desks[seat].lead] } else { [] }
  while seat > 0 {
    seat = desks[seat].boss % seat
    line.push(seat)
  }

  line
}

// Follows an approver's stand-ins to someone who's away and has none.
fn uncovered_from(desks: [Desk], rota: Rota, day: Day, approver: Int) -> Int? {
  var seat = approver
  for _ in 0..10 {
    Desk { is_away, cover, .. } = desks[seat]
    if rota.own[seat][day - 1] != 4 and not is_away[day - 1] { break }
    is_covered = min(cover.from, cover.to) <= day <= max(cover.from, cover.to)
    if cover.stand_in == seat or not is_covered { return seat }
    seat = cover.stand_in
  }

  none
}
