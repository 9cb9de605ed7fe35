// What the browser stores. unreadable.stet keeps copies of the chart's text, if it's damaged.
import json { Json }
import ./org { Org }

pub const chart_key = "organization"

// The id of whoever is asking, in digits.
pub const requester_key = "requester"

// What's under `chart_key`. The untouched sample is saved as no chart, so that its dates go on
// following today's. The page reads this with an `Org` in it. A mended download is read with the
// unchecked `Contents`, so that the reader can be told what's still wrong.
pub data Saved<Chart> { org: Chart? = none }
pub Saved<Chart: Json> is Json

pub fn to_save(take chart: Org, untouched: Org) -> Saved<Org> {
  Saved { org: if chart == untouched { none } else { chart } }
}

pub fn from_saved(saved: Saved<Org>, untouched: Org) -> read Org { saved.org else untouched }

pub fn is_sample(saved: Saved<Org>) -> Bool { saved.org is none }

// Whether the text, sound or not, is meant as a `Saved`. A chart's own file has "people" instead.
pub fn looks_saved(text: Str) -> Bool {
  // What's wrong with the text is reported when it's decoded.
  doc = json.parse_with(text, json.Options { allow_duplicates: true }) catch _ { return false }
  members = (doc.root().as_object() else return false).list()
  members.is_empty() or members.any(member => member.name == "org")
}
