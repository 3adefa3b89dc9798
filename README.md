# Clerks on the Endless Elevator

This is a logic puzzle in a web page. One morning some clerks rode a paternoster, a loop of open
cars that rises on one side and descends on the other without stopping. A car holds two. Each
clerk rode once, and some missed their floor and went over the top. You're told where each one
started, the span of time in which they all stepped in, and what they remember. From that, you work
out each clerk's time, car and destination.

There are 500 cases at each of three levels. A Junior case has four clerks, a Senior six and a Chief
eight.

## Start the page and solve a case

The page is written in Stet, whose pages are experimental. Run `stet run --watch`, and open the
address that it prints. Your first visit opens junior-1, which you can begin like this:

1. Pia says, "I had to let car C go, as Rosa and Sami filled it. I took the next." The car behind C
   is D, so pick **D** in her Car field.
2. Her card says that she steps in at floor 3. Move the slider until car D is level with that floor.
   The clock says 9:05, so pick **9:05** as her time.
3. She also says, "It was 9:06 when I stepped out." A minute later D is at floor 4, so pick
   **Floor 4** as her destination. That memory gets a tick, and the tally says "1 of 4 journeys
   settled".

The first memory also puts Rosa and Sami in car C. Go on until the page says "Case closed", and
press Hint if you're stuck.

You can also fill in a card by picking the clerk, and pressing the buttons under the picture that
step them into a car and out again. Whoever has stepped in rides along as the slider turns the loop.
A card's Notes button lets you strike off what you've ruled out, and the Timetable tab shows the
whole morning's settled journeys at once.

## The rules, and how sure they are

A rule that's **proved** holds for every input to the functions in site/src/rules. The page that
calls them is **only tested**, and that includes its controls, pictures, English and saving. No
proof shows that a case can always be made, that a hint can always be found, or that nothing
crashes.

### The elevator

The brief's "tick" is shown as a minute. Its "until it comes around again" is read as the next time
that the car is at that floor, which is on the other side of the loop. So a clerk who misses a floor
on the way down goes through the pit.

These rules are proved, for buildings of two to six floors:

- Every car advances one place each minute, and no two are ever in the same place.
- A journey is *possible* exactly when the clerk steps in at their own floor within the span of
  time, sets off toward their destination, and steps out the first time that the car is there, or
  the second if they missed it. Nobody steps in or out in the loft or the pit, or rides a whole lap.
- "I shared a car with", "passed me at floor" and "I had to let a car go" are true exactly when that
  happened, going by where each clerk was at each minute.

What the other memories mean, and the letter of the car that was let go, are only tested, and the
proofs about answers, marks and hints trust that code. Every kind of memory is compared with a model
elevator, for every way that two rides can meet on up to four floors, for full cars on three, and on
whole mornings. It's also tested that a memory is false if it names a stranger, its own teller, or
one clerk twice.

### The cases

A search chooses each case's memories, and the page won't show a case that fails a separate check.
It's proved that in a case which passes, the answer's journeys are possible and never put three in a
car, every memory is true, and no other answer fits them all.

"Without trial and error" means that the fields can be filled in one at a time, each from the fields
so far and at most two memories, or three in a Chief case. That isn't proved, but is checked each
time that a case is made.

It's only tested that all 1,500 cases pass, are as they were published, and can be acted out in the
model elevator. Each has a memory of company in a car, of a passing and of a full car. Each can be
finished by hints alone, or by striking off choices one memory at a time.

### The cards

An *entry* is what's written in one field. A clerk's *remaining journeys* are the possible ones that
agree with the card's entries and use nothing struck. Memories and other cards play no part in them.
The dimming, marks, objections and picture go by the cards, and are never given the answer.

These rules are proved:

- The case closes exactly when every field matches the answer, whatever is struck.
- A journey is *settled*, just as it's written, exactly when it's filled in, is possible, and
  doesn't put three in a car. If it does, none of the three is settled. It needn't be right, or the
  picture would confirm guesses.
- The notes list just the choices that the fields offer, which cover every possible journey. An
  unstruck choice is dimmed exactly when no remaining journey has it.
- No choice is both written and struck. Writing one lifts its strike and no other. Pressing one in
  the notes makes or lifts that one strike, fills in nothing, and empties a field only if that
  choice is in it.
- A full card gets an *objection*, a message that it breaks the elevator's rules, exactly when it
  isn't settled. A card with blanks gets one exactly when it has no remaining journey, or each would
  make a third in a car with two clerks whose cards are full. The objection blames the notes exactly
  when the entries leave some journey and the strikes take them all.
- A memory's *mark* is a tick only if it's true, and a cross only if it's false, whichever remaining
  journeys fill in the blanks. It has its mark once the cards that it's about are full and possible.
- While every entry and strike is right, no true choice is dimmed, and nothing is crossed or
  objected to. A closed case is all ticks.

These are only tested:

- An objection that doesn't blame the notes gives the right reason.
- A memory is marked as soon as the blanks can make no difference to it, leaving aside the room in a
  car. With nothing struck, the marks, objections and hints match those recorded for 1,200 sets of
  entries.
- A dimmed choice can still be struck or written. Stepping in or out writes choices as a field does.
- With its notes shut, a card that has strikes shows what remains for each blank field. It lists one
  to three choices, and otherwise says how many there are.

### Hints

These rules are proved:

- Hint points to a mistake exactly when an entry is wrong or a true choice is struck. Wrong entries
  on any card come first. It names the clerk and the field that has the mistake, but not the choice.
- Any other hint is about a blank field, whose value follows from the entries, the strikes and the
  memories that it cites. Its reasoning never rules out the answer, or keeps a struck choice. It
  keeps to its case's limit on memories, though the limit itself is only tested.
- Following a hint never writes in a wrong entry, or loses a right one. It strikes nothing, and the
  only strike that it lifts is the wrong one that it points to.

That hints finish a case from any entries and strikes is only tested, on a sample.

### The picture

These rules are proved:

- A clerk *rides faintly* exactly when their card has a time, a car, no destination and a remaining
  journey. They ride in that car from that minute, up to and including the last at which a remaining
  journey ends. That settles nothing.
- At no minute do three clerks have a place in one car. A settled clerk always has theirs, and a
  faint rider goes without only while two others have one.

These are only tested:

- The room that's left goes to whoever stepped in first, or in a tie to the earlier card. For anyone
  else, a *tag* such as "R?" travels with the car until there's room.
- A faint rider carries a question mark and never looks alarmed, and pressing the figure picks the
  clerk. While they aren't in the car, they wait on their own floor, on the side where they step in.
  A clerk with no remaining journey waits as for a blank card.
- Every clerk is always in the picture, and nobody is aboard and on a landing at once. A clerk who
  isn't a faint rider is drawn just where they'd be without faint riders. On the minute, no
  figure or tag is on top of another.
- The loop turns to a time that's chosen in a field, and starts at 9:00 when a case opens. The
  picture glides after the slider, unless the browser is set to reduce motion.
- In the timetable of each case's answer, no initial covers a letter or another initial.

### Undo and saving

Keys that are pressed in one field are one entry, and the field takes each choice as they reach it.
It's proved that only the choice they end on loses its strike, that no other field changes, and that
one Undo straight afterward takes them all back. It's also proved that a case's saved entries and
strikes are all accepted if its cards offer every one, and are otherwise all set aside.

These rules are only tested, mostly by random play against a plain model:

- An entry by keys ends when the focus leaves the field, another case opens, or the cards are
  changed some other way. Keys that end where they began are no step of Undo. A pick from a list
  that a mouse or a finger has opened is an entry of its own.
- Each press in the notes is one step of Undo. So is Erase all, which clears the strikes too.
- Each case has its own Undo and Redo, which change no other case. Another tab's change to a case
  clears that case's, even while a different one is open, and a reload clears them all.
- Each case has an address to share, such as `?case=senior-12`, and the browser keeps its entries
  and strikes. A saved value that can't be read blanks just its own case, but if what's stored isn't
  valid JSON, every case starts blank.

### Small windows

These rules are for every window of at least 320x553 upright, or 568x280 sideways. They're only
tested, in up to 24 sizes, with the smallest and those on each side of the main changes of layout.

- Every control can be brought into view and pressed, and the press goes to that control.
- The picture's controls keep to its side of the page, and take two lines where their words don't
  fit on one. The picture holds still as the "Into" buttons and "Step out" come and go.
- "Case closed" comes into sight, and can be put away, which changes nothing on the cards. It's back
  when the case is next closed or opened. A hint that's too long for the window scrolls.
- Whatever is tabbed to on a card is scrolled clear of the toolbar and the picture, and of a hint or
  the report as far as there's room.

## Known limits

- The page has only been tried in Chromium, and never on a real phone or with a screen reader.
- Typing "Floor 3" over "Floor 4" can enter "Floor 3, missed", because of how the browser searches a
  list.
- An entry can overwrite another tab's save to the same case, if this tab hasn't yet heard of it.
- The page doesn't say when saved work can't be read. It keeps invalid JSON under the storage key
  `endless-elevator.unread`, but doesn't offer it back.
- A version of the page from before the notes drops every case's strikes when it saves, though it
  keeps the entries. That can happen after a rollback, or in a tab that's been left open.
- Three clerks who must be in one car get no objection until two of them have destinations.
- The address can fall behind if a script changes case 20 times a second.

## The code

    stet test             # runs the tests
    stet test --scripts   # also compares the 1,500 cases as JavaScript
    stet prove            # proves the claims
    stet release          # writes the site to site/dist

| In site/src | What it has |
|-|-|
| rules/shaft, journey, office, capacity, memory | The elevator, and what the memories mean. Start here. |
| rules/choice, card, ledger, worksheet | The fields, a card and its remaining journeys, the check of saved cards, and Undo |
| rules/settling, objection, marking, notes, faint, hint | What's worked out from the cards |
| rules/level, rush, witnesses, selection, solver, deduction, puzzle | The making and checking of a case, which the code calls a `Puzzle` |
| state/address, drawer, desk, edits | Which case is open, what's saved, what's worked out from it, and the player's changes |
| state/dial, escort, porter, commands | The slider, the picked clerk, the hint and the keys |
| app, views/ | The markup and the SVG, with a style sheet beside each view |
| scene, poses, seats, landings, tags | Where things are in the picture |
| cast, wording, advice, case_id | The clerks, the English and the cases' names |

A file's tests are beside it, and those that span several files are named for their subject, such as
two_tabs.tests and views/focus.tests. The page tests share the helpers in player.tests and
windows.tests. Keep the model elevator (rules/model.tests) and the model of Undo (notebook.tests)
apart from the code that they check, or one slip would change both.

A case is made from its level and number alone, and shared addresses and saved work rely on that. So
catalog.tests has fingerprints of all 1,500, and fails if a change to the code or to Stet's random
numbers alters one. Mend the change, and not the fingerprints.

The picture and the toolbar are pinned over the cards. Anything that has to keep clear of them
should go by the two variables in style.css that set their heights. When you add a breakpoint, add
its sizes to windows.tests.

The page uses Stet's look, icons, tabs, dialog, tooltips, shortcuts and undo. It leaves out
extra/data_table, since the entries are on cards and the timetable is a drawing with nothing to
sort. It leaves out widgets/menus, since the choices suit the browser's own select, and
widgets/toasts, since a hint has several lines and two stages. The notes aren't in a Popover or a
MultiSelect, since they have to stay open, and off the memories, while the player turns the loop.
