# Clerks on the Endless Elevator

A logic puzzle in a web page. One morning some clerks rode a paternoster, a loop of open cars that
never stops. From what they remember, work out when each one stepped in, which car they took and
where they were going, including those who missed their floor and went over the top.

    stet run --watch    # serves the page, and prints its address
    stet test           # runs the tests
    stet prove          # proves the claims
    stet release        # writes the site to site/dist

It's written in Stet, whose pages are experimental. It has only been tried in Chromium.

## How to play

Fill in the time, car and destination on each clerk's card, or pick a clerk and step them into a car
and out again. The slider turns the loop, and everyone whose journey is settled rides along. The
timetable shows the whole morning at once. A memory is ticked when your entries bear it out, and
crossed when they contradict it. Hint points to a mistake if there is one, and otherwise to the next
thing that can be worked out.

There are 500 cases at each of three levels, with four, six or eight clerks. Each has an address to
share, such as `?case=senior-12`, and the browser keeps your entries.

## Where the brief was open

- **"Until it comes around again"** is taken to mean the next time that the car is at that floor,
  which is on the other side of the loop, and not a whole lap later. A clerk who misses a floor on
  the way down goes through the pit.
- **"Settled"** means filled in and possible, whether or not it's right. Otherwise the picture would
  confirm guesses. If three clerks are put in one car, none of the three is settled.
- **"Without trial and error"** means that the fields can be filled in one at a time, each from the
  fields so far and at most two memories, or three in a Chief case.
- A tick is shown as a minute. The player is told each clerk's starting floor, and the span of time
  in which they all stepped in. A clerk rides once, and sets off toward their destination.

## The rules that it keeps

**Proved**

- Every car advances one place each tick, and no two are ever in the same place.
- A clerk steps out the first time that their car is at their floor, or the second time if they
  missed it. Nobody steps in or out in the loft or the pit, or rides a whole lap.
- No car ever holds three clerks, in a case's answer or among the player's settled journeys.
- A settled journey is the one that the player wrote, and one that the clerk could have made.
- A ticked memory is true, and a crossed one false, for every choice among the journeys that are
  still open. Finding those journeys from the entries is only tested.

**Checked each time a case is made.** A search chooses the memories, and a separate check replays
the deductions. The page won't show a case that fails. It's proved that in a case which passes,
every memory is true of the answer, and no other answer fits them all.

**Only tested**

- All 1,500 cases pass that check. Each has a memory of company in a car, of a passing and of a full
  car.
- What each kind of memory means, and that its English says the same. The proofs take that as given.
- A possible journey does get settled, an impossible one is explained, and memories do get marked.
- Hints finish a case from whatever right entries the player has.
- The drawings, the controls, saving, undo and the layout on a phone.

## The code

| In site/src | What it has |
|-|-|
| rules/ | The elevator, the memories, the solver and the making of cases, with all of the claims. Start at shaft.stet, and end at puzzle.stet |
| state/ | The open case and its entries, the slider, the picked clerk, the hint and the keys |
| views/ | The markup and the SVG, each with its style sheet |
| The rest | The cast, the English, the picture's geometry and the cases' names |

A case is made from its level and number alone. So a change to how cases are made gives old
addresses new puzzles, under whatever entries were saved for the old ones.

The page uses Stet's look, icons, tabs, dialog, tooltips, shortcuts and undo. It leaves out
extra/data_table, since the entries are on cards beside the memories, and the timetable is a drawing
with lines across it and nothing to sort. It leaves out widgets/menus, since the choices are plain
words that suit the browser's own select, and widgets/toasts, since a hint has several lines and
two stages.
