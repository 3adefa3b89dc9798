import ./rules/sample

expect time(7) == "9:07" and time(12) == "9:12"
expect letter(0) == "A" and letter(13) == "N"
expect series(["A"], "or") == "A" and series(["A", "B", "C"], "or") == "A, B or C"

fn said(detail: memory.Detail) -> Text { testimony(Memory { teller: 0, detail }) }

test "opposite memories aren't put in each other's words" {
  expect said(:boarded_at(3)) == "The clock said 9:03 as I stepped in."
  expect said(:left_at(3)) == "It was 9:03 when I stepped out."
  expect said(:set_off(true)) == "I stepped into a rising car."
  expect said(:set_off(false)) == "I stepped into a descending car."
  expect said(:went_round(true)) == "I missed my floor and went over the top."
  expect said(:went_round(false)) == "I missed my floor and went through the pit."
}

test "a memory names its clerks, floors, cars and minutes" {
  expect said(:passed(1, 3)) == "Pia passed me at floor 3, going the other way."
  expect said(:outstayed(2, 4)) == "I rode with Rosa, who got out before me, at floor 4."
  expect said(:rode_together(3, 1)) == "Sami and I shared a car for exactly 1 minute."
  expect said(:let_go(1, 2, 3))
    == "I had to let car D go, as Pia and Rosa filled it. I took the next."
}

test "the remaining memories say what they mean" {
  expect said(:took_car(2)) == "I took car C. My umbrella is still in it."
  expect said(:bound_for(3)) == "I had a file to deliver to floor 3."
  expect said(:rode_for(4)) == "My whole ride took 4 minutes."
  expect said(:kept_awake) == "I have never missed my floor in my life."
  expect said(:rode_alone) == "I had the car to myself the whole way."
  expect said(:rode_with(4)) == "I shared a car with Tilda."
  expect said(:replaced(5)) == "Ugo stepped out of my car just as I stepped in."
  expect said(:left_with(6)) == "Vera and I stepped out of one car together."
  expect said(:let_go(1, 7, none))
    == "I had to let a car go, as Pia and Wim filled it. I took the next."
}

test "the closing report tells the loft from the pit" {
  small = sample.small_office
  var morning = copy sample.small_morning
  morning[0].destination.is_missed = true
  morning[3].destination.is_missed = true
  expect findings(small, morning)
    == "Otto and Pia went over the top, and came down the right way up. "
      + "Sami would rather not discuss the pit."
}

test "a shortlist names one to three choices, and counts any other number" {
  cars = [0, 1, 2, 3].map(car => Choice.car(car))
  expect [0, 1, 2, 3, 4].map(count => shortlist(:car, cars[..count]))
    == ["0 cars", "A", "A or B", "A, B or C", "4 cars"]
}
