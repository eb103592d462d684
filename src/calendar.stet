import time { Date }

// The server doesn't know the firm's time zone, so today is the latest date anywhere, at UTC+14.
// A clerk can then post a result on the day that it's published, wherever they are.
pub fn today(now: Moment) -> Date { time.date(now + 14h) }
pub fn tomorrow(now: Moment) -> Date { today(now + 24h) }

// Whether that day is over everywhere, even at UTC-12.
pub fn has_ended(day: Date, now: Moment) -> Bool { day < time.date(now - 12h) }

expect "{today(Moment.epoch() + 9h)}" == "1970-01-01"
expect "{today(Moment.epoch() + 10h)}" == "1970-01-02"
expect not has_ended(time.date(Moment.epoch()), Moment.epoch() + 36h - 1s)
expect has_ended(time.date(Moment.epoch()), Moment.epoch() + 36h)
