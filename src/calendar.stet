import time { Date }

// The service's day changes at midnight UTC.
pub fn today() -> Date { time.date(Clock.now()) }
