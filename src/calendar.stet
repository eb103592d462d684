import time { Date }

// The server doesn't know the firm's time zone, so today is the latest date anywhere, at UTC+14.
// A clerk can then post a result on the day that it's published, wherever they are.
pub fn today(now: Moment) -> Date { time.date(now + 14h) }
pub fn tomorrow(now: Moment) -> Date { today(now + 24h) }

expect "{today(Moment.epoch() + 9h)}" == "1970-01-01"
expect "{today(Moment.epoch() + 10h)}" == "1970-01-02"
