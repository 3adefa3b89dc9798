// The rules, as the player needs them.
import icons { Icon }
import widgets/dialog
import widgets/shortcuts
import ../state/commands

pub view Help() {
  <dialog.Dialog class="help" aria-label="How to play" on.close={commands.close_help()}>
    <header>
      <h2>"How to play"</h2>
      <button class="icon ghost" aria-label="Close" on.click={commands.close_help()}>
        <Icon name={icons.x}/>
      </button>
    </header>
    <p>
      "Fill in the time that each clerk stepped in, their car and their destination. Every memory "
      "is true, and you never need to guess. Start from one that names a car or a time, and turn "
      "the loop to see what follows."
    </p>
    <ElevatorRules/>
    <MemoryRules/>
    <Marks/>
    <NoteRules/>
    <h3>"Keys"</h3>
    <shortcuts.Sheet commands={commands.all}/>
  </dialog.Dialog>
}

view ElevatorRules() {
  <h3>"The paternoster"</h3>
  <ul>
    <li>
      "Each minute, every car moves one place: up the left, through the loft, down the right and through the pit."
    </li>
    <li>"A car holds two. Clerks step out before others step in."</li>
    <li>"Each clerk rides once, and sets off toward their destination."</li>
    <li>
      "A clerk who misses their floor goes over the top or through the pit, and steps out when "
      "the car is next at that floor, on the other side. Enter that as “Floor 3, missed”."
    </li>
  </ul>
}

view MemoryRules() {
  <h3>"What the clerks mean"</h3>
  <ul>
    <li>
      <b>"Sharing a car"</b> " is riding together for a minute or more, not always the whole way."
    </li>
    <li>
      <b>"Passing"</b>
      " is being at the same floor in the same minute, one rising and one descending."
    </li>
    <li>
      <b>"Letting a car go"</b>
      " means that it left the clerk's floor with two aboard. The clerk took the car behind it, "
      "a minute later."
    </li>
    <li>"Nobody remembers everything, so silence proves nothing."</li>
  </ul>
}

view Marks() {
  <h3>"Your entries"</h3>
  <ul>
    <li>
      "A journey is " <b>"settled"</b> " once it's filled in and the elevator could have made it. "
      "That clerk is then drawn solid, and rides in the picture whether or not you're right. Until "
      "then they're faint, and wait on each side where they might step in."
    </li>
    <li>
      "With a time and a car but no destination, a clerk " <b>"rides faintly"</b> ", carrying a "
      "question mark, until the last minute at which a remaining journey could end. That settles "
      "nothing. Press the figure to pick the clerk, and “Step out” at their floor."
    </li>
    <li>
      "While a faint rider's car already has two aboard, the clerk waits, and a " <b>"tag"</b>
      " such as “R?” travels with the car. Settled clerks get a place first, and then whoever "
      "stepped in first."
    </li>
    <li>"A memory gets a tick if your entries bear it out, and a cross if they contradict it."</li>
  </ul>
}

view NoteRules() {
  <h3>"Your notes"</h3>
  <ul>
    <li>
      "A card's " <b>"Notes"</b> " list its times, cars and destinations. Press one to "
      <b>"strike"</b> " it off, and again to lift the strike. Writing a choice lifts its strike, "
      "and striking what's written empties that field. Strikes never fill in a field for you."
    </li>
    <li>
      "A clerk's " <b>"remaining"</b> " journeys are those that the elevator allows, that agree "
      "with the card and that use nothing struck. A choice that none of them has is "
      <b>"dimmed"</b> ", with a dashed edge. Memories and other cards dim nothing."
    </li>
    <li>
      "Ticks, crosses, objections and hints go by what remains. Shut the notes, and the card sums "
      "it up. If you strike off something true, Hint will say where."
    </li>
  </ul>
}
