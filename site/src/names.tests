import messages

with Intl = messages.English {}

fn specialists(names: [Text]) -> List<Person> {
  List.filled_by(names.size, id => Person { id, name: names[id], title: "Specialist", limit: 0 })
}

test "a short name is found in a large company" {
  names = List.filled_by(150, at => "Ann {at}") + ["Li"]
  expect matching(specialists(names), "Li").any(person => person.name == "Li")
}

// Most of these are part of another, or of "Specialist".
table Name | spelling: Str {
  al       | "Al"
  alice    | "Alice"
  brian    | "Brian Li"
  ian      | "Ian Li"
  li       | "Li"
  accented | "Lí"
}

test "whoever's whole name is typed comes first" (others: List<Name>, wanted: Name) {
  staff = specialists((others + [wanted]).map(name => "{name.spelling}"))
  expect matching(staff, wanted.spelling)[0].name == wanted.spelling

  loosely = text_search.fold(wanted.spelling)
  expect text_search.fold(matching(staff, " {loosely} ")[0].name) == loosely
}

test "a whole name is taken in a few spellings that the list doesn't find" {
  (name, typed) = each(("Ann", "\u{a0}Ann"), ("ɫo", "Ɫo"), ("한", "\u{1112}\u{1161}\u{11ab}"))
  staff = specialists(["Bo", name])
  expect matching(staff, typed).is_empty() and meant_by(staff, typed) == 1
}
