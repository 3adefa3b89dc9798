import test_tabs { BrowserTab, css, open_tab }
import ../player { fill_in, solve_first_case, strike, turn_to }
import ../windows

with test_tabs

test "a settled clerk waits, rides over the top in alarm, and steps out on the far side" {
  tab = open_tab("/")
  solve_first_case(tab)
  for (tick, place, gasps) in [
    (2, "-108.0 -120.0", 0), (3, "-47.5 -120.0", 0), (6, "12.5 -300.0", 1), (7, "133.0 -240.0", 0),
  ] {
    turn_to(tab, tick)
    expect tab.attribute(css(".rider-sami"), "transform") == "translate({place})"
    expect tab.count(css(".elevator .gasp")) == gasps
  }
}

test "an unsettled clerk waits on every side that leads somewhere" {
  tab = open_tab("/")
  expect tab.count(css(".rider-otto")) == 1 and tab.count(css(".rider-pia")) == 2
  solve_first_case(tab)
  expect tab.count(css(".rider:not(.unsettled)")) == 4 and tab.count(css(".unsettled")) == 0
}

// Turns the loop, and says how and where the clerk is drawn. They have to be drawn just once.
// The cars run at x = ±60 and the landings begin at ±108. Floor 1 is at y = -60, and floor 2
// at -120.
fn seen(tab: BrowserTab, name: Str, tick: Int) -> Text {
  turn_to(tab, tick)
  expect tab.count(css(".rider-{name}")) == 1
  expect tab.texts(css(".rider-{name} .question"))
    == List.filled(tab.count(css(".rider-{name}.faint-rider")), "?")

  look = if tab.count(css(".rider-{name}.unsettled")) == 0 {
    "solid"
  } else if tab.count(css(".rider-{name}.faint-rider")) == 1 {
    "riding"
  } else {
    "waiting"
  }

  place = tab.attribute(css(".rider-{name}"), "transform") else "nowhere"
  "{look} {place.replace("translate", "")}"
}

test "a clerk rides faintly as soon as they've stepped in, and that settles nothing" {
  tab = open_tab("/")
  tab.click(css(".rider-rosa"))
  turn_to(tab, 2)
  tab.click("Into C ▲")
  for (tick, expected) in [
    (2, "riding (-72.5 -60.0)"),
    (4, "riding (-72.5 -180.0)"),
    (6, "riding (-12.5 -300.0)"),
    (9, "riding (47.5 -120.0)"),
    (1, "waiting (-108.0 -60.0)"),
    (10, "waiting (-108.0 -60.0)"),
  ] {
    expect seen(tab, "rosa", tick) == expected
  }

  for tick in 0..=12 {
    turn_to(tab, tick)
    expect tab.count(css(".tag")) == 0 and tab.count(css(".elevator .gasp")) == 0
  }

  expect tab.texts(css(".tally")) == ["0 of 4 journeys settled"]
  tab.click("Timetable")
  expect tab.count(css(".ribbon")) == 0
}

test "striking destinations shortens a faint ride, and Undo lengthens it again" {
  tab = open_tab("/")
  fill_in(tab, "Rosa", "9:02", "C", "?")
  strike(tab, "Rosa", ["Floor 2, missed", "Floor 3, missed", "Floor 4, missed"])
  expect seen(tab, "rosa", 5) == "riding (-72.5 -240.0)"
  expect seen(tab, "rosa", 6) == "waiting (-108.0 -60.0)"
  strike(tab, "Rosa", ["Floor 4"])
  expect seen(tab, "rosa", 4) == "riding (-72.5 -180.0)"
  expect seen(tab, "rosa", 5) == "waiting (-108.0 -60.0)"
  tab.click("Undo")
  expect seen(tab, "rosa", 5) == "riding (-72.5 -240.0)"
}

test "a wrong car is ridden like a right one, from the one side where it's boarded" {
  tab = open_tab("/")
  fill_in(tab, "Sami", "9:03", "G", "?")
  expect [2, 3, 4, 5, 6, 7].map(tick => seen(tab, "sami", tick)) == [
    "waiting (108.0 -120.0)",
    "riding (47.5 -120.0)",
    "riding (47.5 -60.0)",
    "riding (-12.5 0.0)",
    "riding (-72.5 -60.0)",
    "waiting (108.0 -120.0)",
  ]
  turn_to(tab, 4)
  wrong = (tab.attribute(css(".rider-sami"), "class"), tab.count(css(".rider-sami *")))
  tab.type("Sami's car", "C")
  expect (tab.attribute(css(".rider-sami"), "class"), tab.count(css(".rider-sami *"))) == wrong
}

test "a faint rider stands beside a settled one, and can be picked and stepped out" {
  tab = open_tab("/")
  fill_in(tab, "Rosa", "9:02", "C", "Floor 4")
  fill_in(tab, "Sami", "9:03", "C", "?")
  expect seen(tab, "rosa", 4) == "solid (-72.5 -180.0)"
  expect seen(tab, "sami", 4) == "riding (-47.5 -180.0)"
  expect tab.texts(css(".tally")) == ["1 of 4 journeys settled"]
  expect seen(tab, "rosa", 5) == "solid (-108.0 -240.0)"
  expect seen(tab, "sami", 5) == "riding (-47.5 -240.0)"

  tab.click(css("#card-otto h3"))
  expect seen(tab, "sami", 7) == "riding (72.5 -240.0)"
  tab.click(css(".rider-sami"))
  tab.click("Step out")
  expect tab.texts(css(".picked .route")) == ["Floor 2 over the top to 4, out at 9:07"]
  expect seen(tab, "sami", 7) == "solid (133.0 -240.0)"
  expect tab.texts(css(".tally")) == ["2 of 4 journeys settled"]
}

test "a card with no car or no remaining journey gets neither a ride nor a tag" {
  tab = open_tab("/")
  fill_in(tab, "Rosa", "9:02", "D", "?")
  tab.type("Pia's time", "9:05")
  fill_in(tab, "Sami", "9:03", "C", "?")
  strike(tab, "Sami", ["Floor 3", "Floor 4", "Floor 3, missed", "Floor 4, missed"])
  for tick in 0..=12 {
    expect seen(tab, "rosa", tick) == "waiting (-108.0 -60.0)"
    expect tab.count(css(".faint-rider, .tag")) == 0
    for (name, y) in [("pia", -180), ("sami", -120)] {
      for x in [-108, 108] {
        expect tab.count(css(".rider-{name}[transform='translate({x}.0 {y}.0)']")) == 1
      }
    }
  }
}

test "a tag stands in for a faint rider, who waits, for just as long as their car is full" {
  tab = open_tab("/")
  fill_in(tab, "Rosa", "9:02", "C", each("Floor 4", "?"))
  strike(tab, "Rosa", ["Floor 2, missed", "Floor 3, missed", "Floor 4, missed"])
  fill_in(tab, "Sami", "9:03", "C", "Floor 4, missed")
  fill_in(tab, "Pia", "9:04", "C", "?")
  expect seen(tab, "pia", 4) == "waiting (-108.0 -180.0)"
  expect tab.texts(css(".tag")) == ["P?"]
  expect tab.attribute(css(".tag"), "transform") == "translate(-79.0 -228.0)"
  expect seen(tab, "pia", 6).starts_with("riding")
  expect tab.count(css(".tag")) == 0
}

test "of three faint riders in one car, the last in has only a tag, and no card is objected to" {
  tab = open_tab("/")
  for (name, time) in [("Rosa", "9:02"), ("Sami", "9:03"), ("Pia", "9:04")] {
    fill_in(tab, name, time, "C", "?")
  }

  expect tab.count(css(".objection")) == 0
  expect tab.texts(css(".tally")) == ["0 of 4 journeys settled"]
  for tick in 0..=12 {
    turn_to(tab, tick)
    expect ["rosa", "sami", "pia"].map(name => tab.count(css(".rider-{name}.faint-rider")) == 1)
      == [2 <= tick <= 9, 3 <= tick <= 8, false]
    expect tab.texts(css(".tag")).join(" ") == if 4 <= tick <= 7 { "P?" } else { "" }
  }
}

test "on a phone, a faint rider is back after a reload, and leaves the car's letter clear" {
  set_time_limit(120s)
  tab = windows.open("/?case=chief-7", 360, 740, has_touch: false)
  fill_in(tab, "Pia", "9:02", "N", "?")
  tab.reload()
  expect seen(tab, "pia", 5) == "riding (-12.5 -420.0)"
  expect seen(tab, "pia", 8) == "waiting (-108.0 -240.0)"
  expect seen(tab, "pia", 7) == "riding (47.5 -300.0)"

  tab.click(css(".rider-pia"))
  letter = tab.bounding_box(css(".cabin text", text: "N"))
  expect not tab.bounding_box(css(".question")).overlaps(letter)

  // A capital stands on the baseline, which is four fifths of the way down its box.
  expect tab.bounding_box(css(".spotlight")).y >= letter.y + 0.8 * letter.height
}
