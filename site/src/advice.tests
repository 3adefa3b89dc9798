import ./rules/sample { small_morning, small_office }

fn explained(detail: memory.Detail) -> Text { gloss(Memory { teller: 0, detail }) }

test explained {
  :boarded_at(3)       => "Otto took one of the two cars that were at the door at 9:03."
  :left_at(3)          => "At 9:03, Otto's car was level with the destination."
  :took_car(2)         => "Otto stepped in as car C came by."
  :set_off(true)       => "Otto was bound for a higher floor."
  :set_off(false)      => "Otto was bound for a lower floor."
  :bound_for(3)        => "Otto set off toward floor 3, but may have missed it."
  :rode_for(4)         => "Otto stepped out 4 minutes after stepping in."
  :kept_awake          => "Otto was out before the car reached the loft or the pit."
  :went_round(true)    => "Otto set off upward, and stepped out on the way down."
  :went_round(false)   => "Otto set off downward, and stepped out on the way up."
  :rode_alone          => "Nobody else was in Otto's car during the ride."
  :rode_with(1)        => "Otto and Pia were in one car for at least a minute."
  :rode_together(1, 2) => "Otto and Pia were in one car. 2 minutes after both were in, one or both got out."
  :replaced(1)         => "Pia's ride ended where and when Otto's began, in the same car."
  :left_with(1)        => "Otto and Pia had the same car, and left it at the same time."
  :outstayed(1, 4)     => "Pia left Otto's car at floor 4, and Otto rode on."
  :passed(1, 3)        => "Otto and Pia were both aboard when their cars faced each other at floor 3."
  :let_go(1, 2, none)  => "Pia and Rosa were in the car just ahead of Otto's, as it left Otto's floor."
  :let_go(1, 2, 3)     => "Pia and Rosa were in car D, just ahead of Otto's, as it left Otto's floor."
}

test "a hint lists each value that's left once, and counts them when they're many" {
  expect remaining(:time, small_morning) == "That leaves 9:00, 9:01 or 9:03."
  expect remaining(:car, small_morning[..2]) == "That leaves only car A."
  expect remaining(:time, small_office.journeys(0)) == "That leaves 6 times."
}

test "a hint doesn't take a missed floor for the same destination" {
  rides = small_office.journeys(0).filter(ride => ride.destination.floor == 3)
  expect remaining(:destination, rides) == "That leaves floor 3 or floor 3 (missed)."
}
