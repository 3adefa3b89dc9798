# Reviews

## 2027-01-09, at 81bafa7

One bug was found. Everything here was tried on the site that `stet build` makes, in Chromium.

### Bug: filling in a field by keyboard lifts strikes on other choices

**Input.** Start each from junior-1 with blank cards. Strike the choices in the clerk's notes, give
the field the focus without opening its list, and press the keys.

| Strike | Field | Keys | It then holds | Strikes lost |
|-|-|-|-|-|
| 9:00, 9:01, 9:04 and 9:05 | Rosa's time | Type `9:02` | 9:02 | 9:00 |
| Cars A, B, D, E and F | Rosa's car | Down, three times | C | A and B |
| Every destination but "Floor 4, missed" | Sami's destination | Type `Floor 4, missed` | Floor 4, missed | Floor 1 and Floor 4 |

**The right answer.** Every strike stays, since the player entered one choice and it wasn't struck.
README.md says that writing a choice "lifts its strike and no other", and typing a choice is a use
that the page provides for (commands.tests). Choosing 9:02 from the opened list does keep them all.

**What it did.** It lifted the strikes in the last column, all of them right ones, and said nothing.
They're still gone after a reload. One Undo doesn't bring them back either: in the first row it
leaves Rosa's time as 9:00, which she had struck, and only a second Undo restores the strike.

### For the owner to decide

README.md names each of these gaps. Each was tried, and could hurt a player.

1. **Should the page say so when saved work can't be read?** With the last character cut from what's
   stored, a solved chief-2 opened blank, with no message, and the page at once saved an empty set
   of cases in its place. The damaged text is kept under `endless-elevator.unread`, but the page
   doesn't mention it or offer it back.
2. **Is it acceptable that a rollback loses every case's strikes?** Strike Rosa's 9:00 in junior-1,
   and then only open junior-2 in the page from before the notes (f65f9cd). Back in today's page,
   the strike is gone. Entries survive.
3. **Should three clerks who must be in one car get an objection before two have destinations?** In
   junior-7, write 9:00 and A for Otto, Pia and Sami, who all start on floor 1. No destinations can
   make that possible, but no card objects until two of them are full. Sami does wait, with a tag.

### What else was tried, with nothing wrong found

- **All 1,500 cases,** by a throwaway solver that reads the memories' English off the page. Each has
  just one answer, and entering it closes the case with every memory ticked.
- **Random entries and strikes in 120 cases,** 40 at each level, with many clerks sent to one car,
  and then hints to the finish (3,305 hints). After each move, the fields, marks, objections,
  dimming and count of settled journeys matched that solver's own model. Three times in each case,
  so did the place of every figure and tag, at every minute.
- **Doing things twice, and getting work back:** pressing "Into C" and "Tell me" twice, Erase all
  and Undo, Back and Forward between levels, and changing case while the loop plays.
- **Storage:** a second tab's changes while the first is frozen or has left the site, a full store,
  and 2 MB of saved notes, with which a press took under 0.1 s. No case took 0.2 s to open.
- **Odd addresses,** the keys while the Rules are open, dark mode, and a long hint in windows from
  375x553 to 1280x800.

No other browser, real phone or screen reader was tried.
