import test_tabs { css, open_tab }

with test_tabs

test "the page opens on a manager and a deputy who are both away" {
  tab = open_tab("/")
  expect tab.texts(css(".slip header p")) == ["$2,400", "for Sam Okafor", "Monday, March 1, 2027"]
  expect tab.texts(css(".signature")) == ["Wen Zhao"]
  expect tab.is_visible("On behalf of Priya Raman, up to $3,000")
  expect tab.texts(css(".trail .who")) == ["Priya Raman", "Tomás Reyes", "Wen Zhao"]
  expect tab.texts(css(".trail .badge")) == ["Away", "Away", "Can sign"]
}

test "one cent over the borrowed limit sends the request up" {
  tab = open_tab("/")
  tab.type("Amount", "3,000")
  expect tab.texts(css(".signature")) == ["Wen Zhao"]
  tab.type("Amount", "3000.01")
  expect tab.texts(css(".signature")) == ["Marcus Bell"]
  expect tab.is_visible("In their own right, up to $25,000")
  expect tab.texts(css(".onward")) == ["On to the next manager, Marcus Bell"]
}

test "Sam signs as a stand-in for a colleague, but not for himself" {
  tab = open_tab("/")
  tab.type("Date", "2027-03-08")
  expect tab.texts(css(".trail .badge")) == ["Away", "Own request", "Can sign"]
  tab.type("Who’s asking", "tomas")
  tab.press("enter")
  expect tab.value("Who’s asking") == "Tomás Reyes"
  expect tab.texts(css(".signature")) == ["Sam Okafor"]
}

test "one requester after another can be picked with the mouse" {
  tab = open_tab("/")
  for (name, signer) in [("Jonas Berg", "Sam Okafor"), ("Grace Kim", "Ingrid Solberg")] {
    tab.click("Who’s asking")
    expect tab.value("Who’s asking") == ""
    tab.click(css("[role=option] b", text: name))
    expect tab.texts(css(".signature")) == [signer]
  }
}

test "half a name that could be several people's leaves the requester alone" {
  tab = open_tab("/")
  tab.type("Who’s asking", "Ra")
  tab.focus("Amount")
  expect tab.value("Who’s asking") == "Sam Okafor" and tab.is_visible("for Sam Okafor")
}

test "a project's request follows the dotted line" {
  tab = open_tab("/")
  tab.type("Charged to", "Lighthouse")
  expect tab.texts(css(".signature")) == ["Noor Haddad"]
  expect tab.texts(css(".trail .role")) == ["Leads Lighthouse, by a dotted line"]
  tab.type("Charged to", "Their own team")
  expect tab.texts(css(".signature")) == ["Wen Zhao"]
}

test "another requester starts on their own team, even if they're on the same project" {
  tab = open_tab("/")
  tab.type("Charged to", "Lighthouse")
  tab.type("Who’s asking", "Felix")
  tab.press("enter")
  expect tab.value("Charged to") == "" and tab.texts(css(".signature")) == ["Wen Zhao"]
}

test "no answer is left standing beside an amount or a date that can't be read" {
  tab = open_tab("/")
  (field, text) =
    each(("Amount", ""), ("Amount", "0"), ("Amount", "-5"), ("Amount", "lots"), ("Date", ""))
  tab.type(field, text)
  expect tab.count(css(".signature")) == 0 and tab.count(css(".trail")) == 0
  tab.click("Stand-ins in a circle")
  expect tab.value("Date") == "2027-03-10"
  expect tab.texts(css(".trail .badge")) == ["Away", "In a circle", "Can sign"]
}
