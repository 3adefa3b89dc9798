# Reviews

The four bugs below have since been fixed, and Erase all can now be undone after a look at another
case. The other questions for the owner are still open.

## 2027-01-09, at 81bafa7

One bug was found. Everything here was tried on the site that `stet build` makes, in Chromium.

### Bug: filling in a field by keyboard lifts strikes on other choices

**Input.** Start each from junior-1 with blank cards. Strike the choices in the clerk's notes, give
the field the focus without opening its list, and press the keys.

| Strike | Field | Keys | It then holds | Strikes lost |
|-|-|-|-|-|
| 9:00, 9:01, 9:04 and 9:05 | Rosa's time | Type `9:02` | 9:02 | 9:00 |
| Cars A, B, D, E and F | Rosa's car | Down, three times | C | A and B |
| Every destination but "Floor 4, missed" | Sami's destination | Type `Floor 4, missed` | Floor 4, missed | Floor 1 and Floor 4 |

**The right answer.** Every strike stays, since the player entered one choice and it wasn't struck.
README.md says that writing a choice "lifts its strike and no other", and typing a choice is a use
that the page provides for (commands.tests). Choosing 9:02 from the opened list does keep them all.

**What it did.** It lifted the strikes in the last column, all of them right ones, and said nothing.
They're still gone after a reload. One Undo doesn't bring them back either: in the first row it
leaves Rosa's time as 9:00, which she had struck, and only a second Undo restores the strike.

### For the owner to decide

README.md names each of these gaps. Each was tried, and could hurt a player.

1. **Should the page say so when saved work can't be read?** With the last character cut from what's
   stored, a solved chief-2 opened blank, with no message, and the page at once saved an empty set
   of cases in its place. The damaged text is kept under `endless-elevator.unread`, but the page
   doesn't mention it or offer it back.
2. **Is it acceptable that a rollback loses every case's strikes?** Strike Rosa's 9:00 in junior-1,
   and then only open junior-2 in the page from before the notes (f65f9cd). Back in today's page,
   the strike is gone. Entries survive.
3. **Should three clerks who must be in one car get an objection before two have destinations?** In
   junior-7, write 9:00 and A for Otto, Pia and Sami, who all start on floor 1. No destinations can
   make that possible, but no card objects until two of them are full. Sami does wait, with a tag.

### What else was tried, with nothing wrong found

- **All 1,500 cases,** by a throwaway solver that reads the memories' English off the page. Each has
  just one answer, and entering it closes the case with every memory ticked.
- **Random entries and strikes in 120 cases,** 40 at each level, with many clerks sent to one car,
  and then hints to the finish (3,305 hints). After each move, the fields, marks, objections,
  dimming and count of settled journeys matched that solver's own model. Three times in each case,
  so did the place of every figure and tag, at every minute.
- **Doing things twice, and getting work back:** pressing "Into C" and "Tell me" twice, Erase all
  and Undo, Back and Forward between levels, and changing case while the loop plays.
- **Storage:** a second tab's changes while the first is frozen or has left the site, a full store,
  and 2 MB of saved notes, with which a press took under 0.1 s. No case took 0.2 s to open.
- **Odd addresses,** the keys while the Rules are open, dark mode, and a long hint in windows from
  375x553 to 1280x800.

No other browser, real phone or screen reader was tried.

## 2027-01-09, a second review, at baceee4

Three bugs were found, all in the layout of small windows. Nothing new was wrong in the puzzle
itself. Everything was tried on the site that `stet build` makes, in Chromium. Sizes are of the
window, and a "phone" is Chromium's emulation of one, with touch.

### Bug 1: on a small phone, "Case closed" hides the whole case, and can't be put away

**Input.** On a 375x553 phone, solve chief-1 (hints will do). Then try to read the cards, go to the
previous case, change level, or press Erase all to play it again.

**The right answer.** The cards and those buttons can still be reached, as they can in a larger
window.

**What it did.** The report covers everything under the picture but a 12-pixel strip at the bottom.
It has no close button, scrolling doesn't move it off, and it's back after a reload. Previous case,
the level buttons and Erase all are covered wherever the page is scrolled to. "Open the next case"
does still work. It's nearly as bad at other sizes. This is the height left above the report, where
one field takes 44 pixels:

| Phone | junior-1 | chief-1 |
|-|-|-|
| 375x553 | 19 | None |
| 360x640 | 63 | 40 |
| 667x375, sideways | 17 | None |

### Bug 2: on a sideways phone, "Step out" lies over the cards, and takes taps meant for them

**Input.** On a 667x375 phone, in junior-1, write 9:03, C and "Floor 4, missed" for Sami, which is
right. With Sami picked, turn to 9:04. Scroll until his fields are level with "Step out", and tap
the "9" of the 9:03 in his Time field.

**The right answer.** The list of times opens, and no entry changes.

**What it did.** His destination became "Floor 3", and that was saved. Undo brings it back. The
button sticks 42 pixels out of the picture's side of the page, where it's see-through and its word
"out" is cream on cream. It sticks out whenever two "Into" buttons are offered: by 86 pixels at
568x280, where it covers nearly all of the Time field, 54 at 640x320, 41 at 780x340 and 12 at
844x350. Upright at 320x568, it runs 22 pixels off the screen.

### Bug 3: in some windows, the toolbar covers the field that has the focus

**Input.** In junior-1, give Sami's Notes button the focus, and press Shift+Tab back through the
cards. Do it in a 915x600 desktop window, or on a 932x400 phone.

**The right answer.** The focused field is scrolled clear of the toolbar, as it is at 945x600.
dossier.tests asks for that at three other sizes.

**What it did.** The toolbar takes two rows there, and covers 18 of the 32 pixels of Pia's
destination on the desktop. That's so at widths of 900 and 930 too. On the phone it covers 43 of the
44 pixels of Rosa's destination, so keys would change a field that can't be seen. Phones of 667x375
and 915x412 are much the same.

### For the owner to decide

1. **Should Erase all be final as soon as the player looks at another case?** It asks nothing, and
   it's next to Redo. Fill in Rosa in junior-1, press Erase all, press Senior and go Back. The cards
   are blank and Undo is disabled. README.md doesn't say that leaving a case clears Undo.
2. **Should typing "Floor 3" be able to enter "Floor 3, missed"?** It does when Rosa's destination
   in junior-1 already holds "Floor 4". That's how the browser searches a list, so it isn't counted
   as a bug, but whoever fixes the first review's bug should try it too.

### What else was tried, with nothing wrong found

- **4,937 random steps:** real clicks and keys, entries, Back, Forward and resizing, often while the
  loop played. Nothing was thrown, and after each step the fields matched what was stored, the
  heading matched the address, the slider matched the clock, and every clerk was in the picture.
- **Every frame of Play,** with three clerks sent to one car in five mixes of settled and faint. The
  car never held three figures. Each of 96 presses on a figure, by mouse or touch, picked that clerk.
- **All 1,500 cases:** no two have the same cards, and no card is without a memory or repeats one.
- **Restarting the browser** keeps the entries. **With storage blocked,** the page says that it
  can't save, and keeps the entries from case to case.
- **The keys** after the focused button is disabled or gone, five quick clicks on one button, high
  contrast, and the longest hint of 40 Chief cases on sideways phones. A strike doesn't move the
  choice that was pressed, at nine sizes.

At about 20 changes of case a second, kept up for ten seconds, the address fell behind the open
case. That took a script, since holding Enter on "Next case" moves just once, so it isn't counted.

No other browser, real phone or screen reader was tried.
