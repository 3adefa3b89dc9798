import test_tabs { css, open_tab }
import ../case_id
import ../player { fill_in, solve_first_case }
import ../rules/level { Level }
import ../rules/puzzle { Puzzle }

// In the first case the loft's row is at y = 54, and floors 4 to 1 are at 110, 166, 222 and 278.
test "the timetable puts each car in its lane, and draws settled journeys along them"
    with test_tabs {
  tab = open_tab("/")
  fill_in(tab, "Sami", "9:03", "C", "Floor 4, missed")
  tab.click("Timetable")
  expect tab.attribute(css("#minute-3 .stop", text: "C"), "transform") == "translate(0 211)"
  expect tab.attribute(css("#minute-3 .stop", text: "G"), "transform") == "translate(0 233)"
  expect tab.count(css(".ribbon")) == 1
  expect tab.attribute(css("#ribbon-sami"), "points") == "167,211 202,155 236,99 271,54 306,121"
}

test "pointing at a car traces it, and a click turns the loop to that minute" with test_tabs {
  tab = open_tab("/")
  tab.click("Timetable")
  tab.hover(css("#minute-8 .stop", text: "C"))
  expect tab.texts(css(".stop.traced")) == List.filled(13, "C")
  tab.click(css("#minute-8 .stop", text: "C"))
  expect tab.texts(css(".clock")) == ["9:08"]
}

test "a car isn't still traced after the keyboard has left the timetable" with test_tabs {
  tab = open_tab("/")
  tab.click("Timetable")
  tab.hover(css("#minute-8 .stop", text: "C"))
  tab.press("left")
  tab.click("Timetable")
  expect tab.count(css(".traced")) == 0
}

test "a trace ends however the pointer and the car are parted" with test_tabs {
  tab = open_tab("/")
  tab.click("Chief")
  tab.click("Timetable")
  tab.hover(css("#minute-19 .stop", text: "C"))
  expect tab.count(css(".stop.traced", text: "C")) == 21
  match each("pointer", "picture", "case") {
    "pointer" => tab.hover("Hint")
    "picture" => {
      tab.press("left")
      tab.click("Timetable")
    }
    else => {
      tab.back()
      tab.hover("Hint")
    }
  }

  expect tab.count(css(".traced")) == 0
}

test "a car's letter is ringed from where a clerk steps in, and two riders share the ring"
    with test_tabs {
  tab = open_tab("/")
  solve_first_case(tab)
  tab.click("Timetable")
  expect tab.texts(css(".start")).sorted() == ["O", "P", "R", "S"]
  expect tab.texts(css(".visit")).sorted().join("") == "CCCCCCDDGGGG"

  // Rosa and Sami are both there from 9:03 to 9:05, with Rosa on the left.
  for (clerk, angle) in [(2, 90), (3, 270)] {
    half = ".share[stroke='{cast.member(clerk).coat}'][stroke-dasharray='1 1']"
    expect tab.count(css("{half}[transform='rotate({angle})']")) == 3
  }
}

fn distance(a: Point, b: Point) -> F64 {
  ((a.x - b.x) * (a.x - b.x) + (a.y - b.y) * (a.y - b.y)).sqrt()
}

// A letter needs 8.5 around its middle.
fn expect_initials_to_be_clear(office: Office, settled: [Journey?]) {
  placed = badges(office, settled)
  expect placed.size == settled.count(ride => ride is not none)
  for badge in placed {
    expect badge_radius <= badge.at.x <= width - badge_radius
    expect placed.all(it => it == badge or distance(it.at, badge.at) > 2.0 * badge_radius - 0.01)
    for tick in 0..=office.last_tick() {
      for car in 0..office.shaft.car_count() {
        letter = Point { x: column_x(office, F64(tick)), y: car_y(office, car, tick) }
        expect distance(letter, badge.at) >= badge_radius + 8.5
        if settled[badge.clerk] is some(ride) and (ride.boarded, ride.car) == (tick, car) {
          expect distance(letter, badge.door) < 10.0
        }
      }
    }
  }
}

test "no initial covers a letter or another initial, in any case's answer" {
  set_time_limit(10m)
  difficulty = each(Level.junior, Level.senior, Level.chief)
  for number in 1..=case_id.cases_per_level {
    puzzle = Puzzle(difficulty, number)
    expect_initials_to_be_clear(puzzle.office, puzzle.answer.map(ride => some(ride)))
  }
}

test "the initials stay clear when eight clerks step in beside one line, in the last two minutes" {
  office = Office { ..Puzzle(:chief, 1).office, homes: [3, 3, 3, 3, 4, 4, 4, 4] }
  settled = List.filled_by(
    8,
    clerk => office.journeys(clerk).first_where(
      ride => ride.boarded == 8 + clerk % 2 and ride.starts_upward(office.shaft) == (clerk < 4)
    ),
  )
  expect settled.all(ride => ride is not none)
  expect_initials_to_be_clear(office, settled)
}
