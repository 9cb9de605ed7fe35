// The organization that the page is showing, which the browser keeps.
import locale
import storage
import ./sample

pub var today = locale.local_date(Clock.now()) else panic("the clock is past the year 9999")

live saved = storage.slot("organization", sample.company(@today))

pub live org = @saved.value
pub live is_sample = @org == sample.company(@today)
