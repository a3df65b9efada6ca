import time

// Reads a time in UTC that's written as in "2027-03-01T18:00".
pub fn utc(text: Str) -> Moment { time.parse("{text}:00Z") else panic("not a time") }
