// Today's date where the reader is, which moves on at midnight.
import locale
import time { Date }

pub var today = local_today()

fn local_today() -> Date {
  locale.local_date(Clock.now()) else panic("the clock is past the year 9999")
}

task notice_midnight {
  loop {
    await sleep(1m)
    @today = local_today()
  }
}
