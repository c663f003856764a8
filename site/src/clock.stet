// Today's date where the person is. The rules never read the clock, and are given this.
import locale
import time { Date }

pub var today = local_today()

fn local_today() -> Date {
  locale.local_date(Clock.now()) else panic("the clock has no date")
}

// The page may be left open overnight. It looks often, since a timer stops while a laptop sleeps.
task follow_the_date {
  loop {
    await sleep(1s)
    if local_today() != @today { @today = local_today() }
  }
}
