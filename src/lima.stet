import time { Date }

// Deadlines go by the day in Peru, which is five hours behind UTC all year.
pub fn today() -> Date { time.date(Clock.now() - 5h) }
