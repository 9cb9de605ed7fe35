import ./helpers { holiday, march, small_org }
import ./model { Desk }
import ./sample
import ./schedule { Holiday, Schedule }
import ./weekdays { Weekday }

test "a chart reads back from its file, down to a cap of zero" (desks: [Desk; 5]) {
  org = model.org_of(desks)
  expect parse(write(org)) == org
}

test "a misspelled cap is refused, and isn't read as no cap" {
  text = write(sample.company(march(1)))
  expect parse(text.replace(`"cap"`, `"cpa"`)) fails BadFile { .. }
}

test "a handoff that ends before it starts is refused" {
  text = write(sample.company(march(1)))
  expect parse(text.replace("2027-03-08", "2027-03-05")) fails BadFile { .. }
}

fn with_schedule() -> Org {
  holidays: List<Holiday> = [holiday(3, 5), holiday(8, 9, name: "Feast")]
  Org.of(small_org().people, schedule: Schedule { week: [:sunday], holidays })
}

test "the week and the holidays read back, from a file and from the browser's storage" {
  expect parse(write(with_schedule())) == with_schedule()
  expect json.decode<Org>(json.encode(with_schedule())) == with_schedule()
}

test "a schedule that breaks a rule is refused, in a file and in the browser's storage" {
  (sound, broken) = each(
    (`"sunday"`, ""),
    ("sunday", "someday"),
    ("Feast", " "),
    ("2027-03-08", "2027-03-05"),
    ("2027-03-08", "2027-03-10"),
  )
  expect parse(write(with_schedule()).replace(sound, broken)) fails BadFile { .. }
  expect json.try_decode<Org>(json.encode(with_schedule()).replace(sound, broken)) is none
}

test "a chart from before there were schedules works every day" {
  text = `{"people":[{"id":1,"name":"A","limit":1}]}`
  org = each(parse(text), json.decode<Org>(text))
  expect org.schedule.week == Weekday.all and org.schedule.holidays.is_empty()
}
