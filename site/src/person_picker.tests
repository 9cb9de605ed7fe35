import messages

with Intl = messages.English {}

fn specialists(names: [Text]) -> List<Person> {
  List.filled_by(names.size, id => Person { id, name: names[id], title: "Specialist", limit: 0 })
}

test "a short name is found in a large company" {
  names = List.filled_by(150, at => "Ann {at}") + ["Li"]
  expect matching(specialists(names), "Li").any(person => person.name == "Li")
}
