// A chart from before there were working days opens as it always did.
import test_tabs { css, open_blank_tab }
import ./page_helpers { ask_as, chart_in, open_chart, save_elsewhere, slip, trail }
import ./weekdays { Weekday }

with test_tabs

// The sample of March 1, 2027, just as the page wrote it then.
const old_sample = [
  `{"people":[{"id":0,"name":"Helena Voss","title":"Chief executive","limit":100000.00,`,
  `"absences":[{"days":{"first":"2027-03-17","last":"2027-03-21"},"reason":"travel"}],`,
  `"handoffs":[{"stand_in":1,"days":{"first":"2027-03-20","last":"2027-03-21"},`,
  `"cap":30000.00}],"dotted_lines":[]},`,
  `{"id":1,"name":"Ingrid Solberg","title":"Finance director","manager":0,"limit":50000.00,`,
  `"absences":[],"handoffs":[],"dotted_lines":[]},`,
  `{"id":2,"name":"Marcus Bell","title":"Head of product","manager":0,"limit":25000.00,`,
  `"absences":[{"days":{"first":"2027-03-15","last":"2027-03-19"},"reason":"travel"}],`,
  `"handoffs":[{"stand_in":4,"days":{"first":"2027-03-15","last":"2027-03-16"}}],`,
  `"dotted_lines":[]},`,
  `{"id":3,"name":"Priya Raman","title":"Design manager","manager":2,"limit":5000.00,`,
  `"absences":[{"days":{"first":"2027-02-27","last":"2027-03-13"},"reason":"vacation"},`,
  `{"days":{"first":"2027-03-17","last":"2027-03-20"},"reason":"travel"}],`,
  `"handoffs":[{"stand_in":5,"days":{"first":"2027-02-27","last":"2027-03-05"}},{"stand_in":6,`,
  `"days":{"first":"2027-03-06","last":"2027-03-08"}},{"stand_in":4,`,
  `"days":{"first":"2027-03-09","last":"2027-03-13"}}],"dotted_lines":[]},`,
  `{"id":4,"name":"Wen Zhao","title":"Hardware manager","manager":2,"limit":10000.00,`,
  `"absences":[{"days":{"first":"2027-03-09","last":"2027-03-11"},"reason":"travel"}],`,
  `"handoffs":[{"stand_in":3,"days":{"first":"2027-03-09","last":"2027-03-11"}}],`,
  `"dotted_lines":[]},`,
  `{"id":5,"name":"Tomás Reyes","title":"Deputy manager","manager":3,"limit":3000.00,`,
  `"absences":[{"days":{"first":"2027-02-28","last":"2027-03-03"},"reason":"training"}],`,
  `"handoffs":[{"stand_in":4,"days":{"first":"2027-02-28","last":"2027-03-03"}}],`,
  `"dotted_lines":[{"project":"Annual report","lead":11}]},`,
  `{"id":6,"name":"Sam Okafor","title":"Senior designer","manager":3,"limit":2500.00,`,
  `"absences":[],"handoffs":[],"dotted_lines":[{"project":"Lighthouse","lead":9}]},`,
  `{"id":7,"name":"Jonas Berg","title":"Model maker","manager":6,"limit":0.00,"absences":[],`,
  `"handoffs":[],"dotted_lines":[]},`,
  `{"id":8,"name":"Amara Diallo","title":"Design intern","manager":6,"limit":0.00,`,
  `"absences":[],"handoffs":[],"dotted_lines":[]},`,
  `{"id":9,"name":"Noor Haddad","title":"Staff engineer","manager":4,"limit":4000.00,`,
  `"absences":[{"days":{"first":"2027-03-04","last":"2027-03-07"},"reason":"leave"}],`,
  `"handoffs":[{"stand_in":10,"days":{"first":"2027-03-04","last":"2027-03-07"}}],`,
  `"dotted_lines":[]},`,
  `{"id":10,"name":"Felix Novak","title":"Engineer","manager":4,"limit":500.00,"absences":[],`,
  `"handoffs":[],"dotted_lines":[{"project":"Lighthouse","lead":9}]},`,
  `{"id":11,"name":"Grace Kim","title":"Controller","manager":1,"limit":15000.00,"absences":[],`,
  `"handoffs":[],"dotted_lines":[]}]}`,
].join("")

test "the old sample still works on Saturdays, whether it was saved or downloaded" {
  tab = open_blank_tab()
  is_saved = each(false, true)
  if is_saved { save_elsewhere(tab, "\{\"org\":{old_sample}}") }
  tab.visit("/")
  if not is_saved { open_chart(tab, old_sample.bytes) }

  ask_as(tab, "Sam", 18)
  expect trail(tab) == "Priya (Away), Marcus (Away), Helena (Away)"
  expect slip(tab).ends_with("It has to wait 2 days. | Marcus Bell can sign then. | Go to Mar 20")
  expect tab.is_visible("Nobody can sign Mar 17 – Mar 19") and tab.count(css(".day.closed")) == 0
  expect tab.texts(css(".bar"))
    == ["Wen Zhao", "TR", "Marcus Bell", "WZ", "Priya Raman", "Nobody", "MB", "Priya Raman"]

  org = chart_in(tab)
  expect org.schedule.week == Weekday.all and org.schedule.holidays.is_empty()
  expect org.people.all(person => person.days_off.is_empty())
}
