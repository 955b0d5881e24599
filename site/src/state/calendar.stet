import locale
import time

// The date where the player is.
pub fn today() -> time.Date { locale.local_date(Clock.now()) else time.date(Clock.now()) }
