// The rules about names: their order, when two are the same, and whom a typed one means.
//
// Text is folded in two ways, for two questions. `plain_spelling` says whether two whole names are
// the same. `matching` searches within names and titles, so it folds as `text_search.contains`
// does. Both ignore case and accents. Only `plain_spelling` also ignores a no-break space at either
// end, rare capitals such as Ɫ, and whether a Korean syllable came whole or as its letters. So a
// name that's typed in those ways is taken, though the list doesn't show it.
import locale
import text_search
import unicode
import ./people { Id, Person }

const most_matches = 100

// The forms list people in this order, and it also settles a tie between suggested stand-ins.
pub fn by_name(take people: List<Person>) -> List<Person> {
  locale.sort_by(edit people, person => person.name)
  people
}

// A name without its case, accents and outer spaces.
fn plain_spelling(name: Str) -> Text { text_search.fold(unicode.name_key(name)) }

// Everyone whose whole name this is.
pub fn all_named(everyone: [Person], name: Str) -> List<Person> {
  spelling = plain_spelling(name)
  everyone.filter(person => plain_spelling(person.name) == spelling)
}

// Those whom the list shows for this text, which may be any part of a name or a title.
pub fn matching(everyone: [Person], typed: Str) -> List<Person> {
  query = typed.trim()
  var found =
    by_name(everyone.filter(person => text_search.contains("{person.name} {person.title}", query)))

  // A whole name comes first, or a short one could be crowded out by those that contain it.
  folded = text_search.fold(query)
  found.sort_by(person => (person.name != query, text_search.fold(person.name) != folded))
  found.truncate(most_matches)
  found
}

// The only person whose whole name this is, or else the only one whom the list shows for it.
pub fn meant_by(everyone: [Person], typed: Str) -> Id? {
  if all_named(everyone, typed) is [named] { return named.id }
  if matching(everyone, typed) is [listed] { listed.id } else { none }
}
