import ./helpers { march }
import ./model { Desk }
import ./sample

test "a chart reads back from its file, down to a cap of zero" (desks: [Desk; 5]) {
  org = model.org_of(desks)
  expect parse(write(org)) == org
}

test "a misspelled cap is refused, and isn't read as no cap" {
  text = write(sample.company(march(1)))
  expect parse(text.replace(`"cap"`, `"cpa"`)) fails BadFile { .. }
}

test "a handoff that ends before it starts is refused" {
  text = write(sample.company(march(1)))
  expect parse(text.replace("2027-03-08", "2027-03-05")) fails BadFile { .. }
}
