import server/store
import ./wall { MinuteOfDay, Time }

fn stint(school: Label, starts: MinuteOfDay, ends: MinuteOfDay) -> Stint {
  Stint { school, bell: Bell { starts: Time { minute: starts }, ends: Time { minute: ends } } }
}

test "a journey may take the whole gap, and no more" {
  var travel: TravelTimes = store.Table()
  travel.put(("north", "south"), 30)
  first = stint("north", 480, 540)
  expect clash(travel, first, stint("north", 540, 600)) is none
  expect clash(travel, first, stint("north", 539, 600)) == :same_time
  expect clash(travel, first, first) == :same_time
  expect clash(travel, stint("south", 570, 600), first) is none
  expect clash(travel, stint("south", 569, 600), first) == :no_time_to_travel
  expect clash(travel, first, stint("east", 1200, 1260)) == :no_time_to_travel
}
