// The file that a chart is downloaded as, and opened from.
import json { Json }
import ./org { Contents, Org }
import ./problems { Problem }
import ./stored { Saved }

pub data BadFile { why: Text }

pub fn write(org: Org) -> Text { json.pretty(json.encode(org)) }

// This is strict, since a misspelled "cap" that was skipped would let a stand-in sign for more.
fn decode<T: Json + Owned>(text: Str) -> T {
  json.decode_strict<T>(text) catch error { fail BadFile { why: "{error}" } }
}

fn org_from(take contents: Contents) -> Org {
  Org.of(contents.people, schedule: contents.schedule) catch Problem(problem) {
    fail BadFile { why: problem.message }
  }
}

pub fn parse(text: Str) -> Org { org_from(decode<Contents>(text)) }

// Reads either download: a chart's file, or an unreadable chart that has been mended.
pub fn parse_either(text: Str, untouched: Org) -> Org {
  if not stored.looks_saved(text) { return parse(text) }
  mended = decode<Saved<Contents>>(text)
  stored.from_saved(Saved { org: mended.org.map(contents => org_from(contents)) }, untouched)
}
