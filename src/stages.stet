// How an unfilled absence is offered as its school's first bell gets nearer.
import time { Date }
import ./state { Label, State }
import ./wall { Now }

pub type Stage =
  | held      // for whoever has the preference, if anyone does
  | open      // to every substitute whom it suits
  | combined  // and a half day only with another half, if there is one to go with it
  | split     // and by the period to teachers, as well as to substitutes

pub fn stage(state: State, school: Label, date: Date, now: Now) -> Stage {
  district = state.district else panic("a district with schools is set up")
  minutes_left = now.minutes_until(date, state.school(school).periods[0].starts)
  if minutes_left > district.hold_minutes { return :held }
  if minutes_left > district.combine_minutes { return :open }
  if minutes_left > district.split_minutes { :combined } else { :split }
}
