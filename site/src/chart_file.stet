// The file that a chart is downloaded as, and opened from.
import json { Json }
import ./org { Contents, Org }
import ./problems { Problem }

// An unreadable chart is downloaded just as the browser had it, in the shape of company's `Saved`.
data Mended { org: Contents? = none }
Mended is Json

pub data BadFile { why: Text }

pub fn write(org: Org) -> Text {
  json.pretty(json.encode(Contents { people: org.people, schedule: org.schedule }))
}

// This is strict, since a misspelled "cap" that was skipped would let a stand-in sign for more.
fn decode<T: Json + Owned>(text: Str) -> T {
  json.decode_strict<T>(text) catch error { fail BadFile { why: "{error}" } }
}

fn org_from(take contents: Contents) -> Org {
  Org.of(contents.people, schedule: contents.schedule) catch Problem(problem) {
    fail BadFile { why: problem.message }
  }
}

pub fn parse(text: Str) -> Org { org_from(decode<Contents>(text)) }

// Reads either download: a chart's file, or an unreadable chart that has been mended.
pub fn parse_either(text: Str, untouched: Org) -> Org {
  if not is_from_storage(text) { return parse(text) }
  org_from(decode<Mended>(text).org else return untouched)
}

fn is_from_storage(text: Str) -> Bool {
  // What's wrong with the text is reported when it's decoded.
  doc = json.parse_with(text, json.Options { allow_duplicates: true }) catch _ { return false }
  members = (doc.root().as_object() else return false).list()
  members.is_empty() or members.any(member => member.name == "org")
}
