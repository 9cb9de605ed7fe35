// The file that a chart is downloaded as, and opened from.
import json { Json }
import ./org { Org }
import ./people { Person }
import ./problems { Problem }
import ./schedule { Schedule }

data Contents { people: List<Person>, schedule: Schedule = Schedule {} }
Contents is Json { is_saved = true }

pub data BadFile { why: Text }

pub fn write(org: Org) -> Text {
  json.pretty(json.encode(Contents { people: org.people, schedule: org.schedule }))
}

// This is strict, since a misspelled "cap" that was skipped would let a stand-in sign for more.
pub fn parse(text: Str) -> Org {
  contents = json.decode_strict<Contents>(text) catch error { fail BadFile { why: "{error}" } }
  Org.of(contents.people, schedule: contents.schedule) catch Problem(problem) {
    fail BadFile { why: problem.message }
  }
}
