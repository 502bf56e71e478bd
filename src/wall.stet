// Time as the district's clocks show it. Bells ring by these, whatever daylight saving does.
import time { Date }
import zone

pub type MinuteOfDay = Int where 0 <= it < 1440

// A span of up to a day.
pub type Minutes = Int where 0 <= it <= 1440

// A time of day, written as 08:30.
pub data Time { minute: MinuteOfDay }

pub const midnight = Time { minute: 0 }

pub Time is Shown {
  fn text(self) -> Text { "{(@minute / 60).zero_pad(2)}:{(@minute % 60).zero_pad(2)}" }
}

pub Time is FromText {
  misfit = "must be a time such as 08:30"

  fn read(text: Str) -> Time? {
    if text.size != "08:30".size { return none }
    Time.of(try time.TimeOfDay.parse(text))
  }
}

fn Time.of(of_day: time.TimeOfDay) -> Time { Time { minute: of_day.hour * 60 + of_day.minute } }

pub data Now { date: Date, time: Time }

pub fn Now.of(local: zone.LocalTime) -> Now { Now { date: local.date, time: Time.of(local.time) } }

// Negative once that time has passed.
pub fn Now.minutes_until(self, date: Date, at: Time) -> Int {
  (date.day_number() - @date.day_number()) * 1440 + at.minute - @time.minute
}

pub fn Now.has_reached(self, date: Date, at: Time) -> Bool { @minutes_until(date, at) <= 0 }

// Returns that time if it has come, and otherwise as much of its day as has.
pub fn Now.cap(self, date: Date, at: Time) -> Time {
  if @has_reached(date, at) { return at }
  if date == @date { @time } else { midnight }
}

expect Time.read("08:30") == Time { minute: 510 }
expect Time.read("08:30:15") is none and Time.read("24:00") is none
expect "{Time { minute: 5 }}" == "00:05"
