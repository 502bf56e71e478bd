// Whether one person can be in two places on the same day.
import ./state { Bell, Label, TravelTimes }

// A time that someone has to spend in one room.
pub data Stint { school: Label, bell: Bell }

pub type Clash = same_time | no_time_to_travel

// Someone who leaves `first` at its bell is in `second` by its bell. Two schools with no travel
// time between them are too far apart.
pub spec fn arrives(travel: TravelTimes, first: Stint, second: Stint) -> Bool {
  if first.school == second.school { return first.bell.ends.minute <= second.bell.starts.minute }
  travel.row((first.school, second.school)) is some(minutes)
    and first.bell.ends.minute + minutes <= second.bell.starts.minute
}

pub spec fn are_apart(travel: TravelTimes, a: Stint, b: Stint) -> Bool {
  arrives(travel, a, b) or arrives(travel, b, a)
}

spec fn is_during(stint: Stint, minute: Int) -> Bool {
  stint.bell.starts.minute <= minute < stint.bell.ends.minute
}

pub fn clash(travel: TravelTimes, a: Stint, b: Stint) -> Clash? {
  claim (result is none) == are_apart(travel, a, b)

  // There's no minute at which they're needed in both rooms.
  claim if result is none {
    every minute: Int { not (is_during(a, minute) and is_during(b, minute)) }
  }

  (first, second) = if a.bell.starts.minute <= b.bell.starts.minute { (a, b) } else { (b, a) }
  gap = second.bell.starts.minute - first.bell.ends.minute
  if gap < 0 { return :same_time }
  if first.school == second.school { return none }
  minutes = travel.get((first.school, second.school)) else return :no_time_to_travel
  if gap < minutes { :no_time_to_travel } else { none }
}
