# Clerks on the Endless Elevator

A logic puzzle in a web page. One morning some clerks rode a paternoster, a loop of open cars that
never stops. From what they remember, work out when each one stepped in, which car they took and
where they were going, including those who missed their floor and went over the top.

    stet run --watch    # serves the page, and prints its address
    stet test           # runs the tests
    stet prove          # proves the claims
    stet release        # writes the site to site/dist

It's written in Stet, whose pages are experimental.

## How to play

Fill in the time, car and destination on each clerk's card, or pick a clerk and step them into a car
and out again. The slider turns the loop, and everyone who has stepped in rides along, faintly until
they have a destination. The timetable shows the whole morning's settled journeys at once. A memory
is ticked when your entries bear it out, and crossed when they contradict it. Hint points to a
mistake if there is one, and otherwise to the next thing that can be worked out.

There are 500 cases at each of three levels, with four, six or eight clerks. Each has an address to
share, such as `?case=senior-12`, and the browser keeps your entries and notes.

Each case keeps its own Undo and Redo while the page stays open, and they change no other case.
Another tab's change to a case clears that case's, even if you're on a different one at the time. A
reload clears them all.

## Pencil notes

A card's Notes button opens every time, car and destination that its fields offer. Press one to
strike it off, and again to lift the strike.

- **A choice is never both written and struck.** Writing it, in a field or by stepping in or out,
  lifts its strike, and striking what's written empties that field. Strikes never fill in a field,
  settle a journey or close a case.
- **Keys pressed in one field are one entry,** until the focus leaves it or the cards are changed
  some other way. The field takes each choice as the keys reach it, but only the one that they end
  on loses its strike, and one Undo takes them all back. Keys that end where they began are no step
  of Undo. A pick from a list that's opened by a mouse or a finger is an entry of its own.
- **A clerk's remaining journeys** are those that the elevator allows, that agree with the card's
  entries and that use nothing struck. Memories, other cards and the answer play no part. An
  unstruck choice that none of them has is dimmed, but can still be struck or written.
- **With its notes shut,** a card that has strikes shows what remains for each blank field: the
  choices if there are one to three, and otherwise how many.
- **Ticks, crosses and objections** go by the remaining journeys. The objection blames the notes
  only if the card's entries alone would leave a journey.
- **Striking a true choice is a mistake.** Hint points to wrong entries on any card first, and then
  to wrong strikes, naming the clerk and the field but not the choice. With no mistakes, it reasons
  from the strikes as from the entries.
- **Strikes are kept as entries are.** Each press is one step of Undo, Erase all clears them, and a
  damaged one sets aside its own case and no other.

## Faint riders

A clerk rides faintly in the Building picture if their card has a time and a car, no destination,
and at least one remaining journey. With no remaining journey, they wait as for a blank card.

- **The ride** lasts from the minute they step in, up to and including the last minute at which a
  remaining journey ends. They carry a question mark and never look alarmed, and pressing the figure
  picks the clerk. At any other minute they wait on their own floor, on the side where they step in.
- **A car never shows more than two figures.** That's how "where a figure won't do" is read. Settled
  clerks keep their places, and the room that's left goes to whoever stepped in first, or in a tie
  to the earlier card. Anyone else waits, and a tag such as "R?" travels with the car. This is
  decided for each minute, so the figure is back as soon as there's room.
- **Every clerk is always in the picture,** and nobody is aboard and on a landing at once.
- **Riding faintly settles nothing.** Every clerk who isn't a faint rider is drawn just where they
  would be without it. The picture goes by the cards alone, and never by the answer.

## Small windows

These hold in every window of at least 320x553 upright, or 568x280 sideways.

- **Every control can be brought into view and pressed,** and the press goes to that control.
- **The picture's controls keep to its side of the page,** and it holds still as the "Into" buttons
  and "Step out" come and go. Where their words don't fit on one line, they take two.
- **"Case closed" comes into sight, and can be put away,** which changes nothing on the cards. It's
  back when the case is next closed or opened. A hint that's too long for the window scrolls.
- **Whatever is tabbed to on a card is scrolled clear** of the toolbar and the picture, and of a
  hint or the report as far as there's room.

## How the brief is read

- **"Until it comes around again"** is taken to mean the next time that the car is at that floor,
  which is on the other side of the loop, and not a whole lap later. A clerk who misses a floor on
  the way down goes through the pit.
- **"Settled"** means filled in and possible, whether or not it's right. Otherwise the picture would
  confirm guesses. If three clerks are put in one car, none of the three is settled.
- **"Without trial and error"** means that the fields can be filled in one at a time, each from the
  fields so far and at most two memories, or three in a Chief case.
- A tick is shown as a minute. The player is told each clerk's starting floor, and the span of time
  in which they all stepped in. A clerk rides once, and sets off toward their destination.

## The rules that it keeps

Here a journey is *possible* if the elevator's rules allow it, leaving aside the room in the car. An
*objection* is the message on a card that breaks those rules, and a *mark* is a memory's tick or
cross.

**Proved of the elevator**

- Every car advances one place each minute, and no two are ever in the same place.
- A clerk steps out the first time that their car is at their floor, or the second time if they
  missed it. Nobody steps in or out in the loft or the pit, or rides a whole lap.
- The journeys that a clerk may be given are exactly the possible ones, in a building of any size
  from two floors to six.
- The player's settled journeys never put three clerks in one car.
- "I shared a car with", "passed me at floor" and "I had to let a car go" count as true exactly when
  that happened, going by where each clerk was at each minute. What the other kinds of memory mean,
  and the letter of the car that was let go, are only tested.

**Proved of the player's entries and notes**

- The case closes exactly when every field matches the answer, whatever is struck.
- A journey is settled exactly when it's filled in, it's possible, and it doesn't put three in a
  car. The settled journey is the one that the player wrote.
- No choice is both written and struck. Pressing one in the notes changes that one strike, fills in
  nothing, and empties a field only if that choice is in it.
- Writing a choice lifts its strike and no other. However many keys make up an entry, the only
  strike lifted is on the choice that they end on, and no other field changes. Undo, pressed
  straight after them, takes them all back. Telling keys from picks, and noticing that the focus has
  left, are only tested.
- The notes list just the choices that the fields offer. One shows as struck if it's struck, as
  remaining if a remaining journey has it, and otherwise as dimmed.
- A full card gets an objection exactly when it isn't settled. A card with blanks gets one exactly
  when it has no remaining journey, or each would make a third in a car. Only clerks with full cards
  count as taking up room, so three faint riders in one car get no objection.
- The objection blames the notes exactly when the fields leave some journey and the strikes take
  them all. Otherwise, the reason that it gives is only tested.
- A ticked memory is true, and a crossed one false, whichever remaining journeys fill in the blanks.
  A memory has its mark by the time that the cards it's about are full and possible.
- While every entry and strike is right, no true choice is dimmed, and nothing is crossed or
  objected to. A closed case is all ticks.
- A case's saved entries and strikes are all accepted if its cards offer every one of them, and
  otherwise are all set aside. The cards offer every possible journey.

**Proved of the hints**

- A hint points out a mistake exactly when an entry or a strike is wrong, and wrong entries come
  first. The field that it blames has a wrong entry, or has its true choice struck.
- Any other hint is about a blank field, whose value follows from the entries, the strikes and the
  memories that it cites. Its reasoning never rules out the answer, or keeps a struck choice.
- A hint cites no more memories than its case's limit. That the limit is two, or three in a Chief
  case, is only tested.
- Following a hint never writes in a wrong entry, or loses a right one. It strikes nothing, and the
  only strike that it lifts is the wrong one that it points to.

**Proved of the faint riders**

- A card has a faint ride exactly when it has a time, a car, no destination and a remaining journey.
  The ride is in that car, from that minute to the last at which a remaining journey ends.
- At no minute are three clerks given a place in one car. A settled clerk always has theirs, and a
  faint rider goes without only while two others have one. Which faint riders get the places is only
  tested.

The dimming, marks, objections and faint rides can't give the answer away, since the functions that
work them out aren't given it.

**Checked each time a case is made.** A search chooses the memories, and a separate check replays
the deductions. The page won't show a case that fails.

- It's proved that in a case which passes, the answer's journeys are possible and never put three in
  a car, every memory is true, and no other answer fits them all.
- That the case can be solved without trial and error is checked by that replay, and isn't proved.

**Where the proofs stop**

- They cover the functions in rules/, and not the page that calls them. Its controls, pictures and
  English are only tested, and so is saving to the browser and reading back. A saved value that
  can't be read blanks just its own case, but if what's stored isn't valid JSON, every case starts
  blank.
- They don't show that a case can always be made, that a next step can always be found for a hint,
  or that nothing crashes.
- Those about answers, marks and hints trust the code that says what each memory means and whom it's
  about.

**Only tested**

- All 1,500 cases are as they were published, and pass that check. Each has a memory of company in a
  car, of a passing and of a full car, and can be acted out in a model elevator.
- Every kind of memory means what it does in that model, which shares no code with the rules. That's
  tried for every way that two rides can meet on up to four floors, for full cars on three floors,
  and on whole mornings at each level.
- A memory is false if it names a clerk who doesn't exist, its own teller, or one clerk twice.
- The English of each memory, and of the porter's comment on it, is compared with fixed sentences.
- A memory is marked as soon as the blanks can make no difference to it. Marks take no account of
  the room in a car.
- Hints finish all 1,500 cases from blank cards, and a sample of them from other entries and
  strikes, right or wrong.
- All 1,500 can be finished by striking off choices, one memory at a time.
- With nothing struck, the marks, objections and hints are those that the page gave before it had
  notes. That's compared on 1,200 sets of entries, in 150 cases.
- The page shows what the rules work out, through random entries, strikes, hints, undo and reloads.
  That includes what a card shows with its notes shut.
- On random cards that crowd one car, every clerk is in the picture, a faint rider is drawn just
  once, and nobody else is moved by them. That's tried between the minutes too. On the minute, no
  figure or tag is on top of another, and faint rides last as long as in the model elevator.
- Random keys in a card's fields, mixed with picks, strikes, Undo, Redo and moves of the focus, do
  just what picking their last choice would have.
- Each case keeps its own Undo and Redo, until a reload or another tab's change to that case. That's
  tried with two tabs playing three cases at random.
- In the timetable of each case's answer, no initial covers a letter or another initial.
- The rules for small windows are tried in up to 24 sizes, which include the smallest and those on
  each side of the main changes of layout. The phones are Chromium's emulation of one.
- The drawings, the controls, addresses and saving.

## Known limits

- The page has only been tried in Chromium, and never on a real phone or with a screen reader.
- Typing "Floor 3" over "Floor 4" can enter "Floor 3, missed". That's how the browser searches a list.
- An entry can overwrite another tab's save to the same case, if this tab hasn't yet heard of it.
- The page doesn't say when saved work can't be read. It keeps invalid JSON under the storage key
  `endless-elevator.unread`, but doesn't offer it back.
- A version of the page from before the notes drops every case's strikes when it saves, though it
  keeps the entries. That can happen after a rollback, or in a tab that's been left open.
- Three clerks who must be in one car get no objection until two of them have destinations.
- The address can fall behind if a script changes case 20 times a second.

## The code

| In site/src | What it has |
|-|-|
| rules/ | The elevator, the memories, the notes, Undo, the faint riders, the solver and the making of cases, with all of the claims. Start at shaft.stet, and end at puzzle.stet |
| state/ | The open case with its entries and strikes, each case's Undo, the slider, the picked clerk, the hint and the keys |
| views/ | The markup and the SVG, each with its style sheet |
| The rest | The cast, the English, the picture's geometry and the cases' names |

A case is made from its level and number alone, and shared addresses and saved entries rely on it
staying the same. So catalog.tests has fingerprints of all 1,500, and fails if a change to the code
or to Stet's random numbers alters one. Mend the change, and not the fingerprints. The script in
test/ compares them as JavaScript too, and `stet test --scripts` runs it.

The model elevator is rules/model.tests. Keep it apart from the rules, or one slip would change
both.

The picture and the toolbar are pinned over the cards, and their heights come from two variables in
style.css. Anything that has to keep clear of them should go by those. windows.tests has the sizes
that the layout is tested at, so add to it when you add a breakpoint.

The page uses Stet's look, icons, tabs, dialog, tooltips, shortcuts and undo. It leaves out
extra/data_table, since the entries are on cards beside the memories, and the timetable is a drawing
with lines across it and nothing to sort. It leaves out widgets/menus, since the choices are plain
words that suit the browser's own select, and widgets/toasts, since a hint has several lines and
two stages. The notes aren't in a Popover or a MultiSelect, which float over the memories and close
at a press outside. They have to stay open while the player reads and turns the loop.
