// A logic puzzle about a paternoster, with the elevator on one side and the case on the other.
import widgets/shortcuts
import widgets/tooltips
import ./state/commands
import ./views/dossier { Dossier }
import ./views/help { Help }
import ./views/stage { Stage }

view Page() {
  var listener = shortcuts.Listener()

  fn press(key: KeyEvent) {
    // The page's only fields are lists of choices, which have no use for these keys.
    anywhere = KeyEvent { ..key, in_text_field: false }
    if @listener.press(anywhere, commands.all) is some(id) { commands.run(id) }
  }

  <main class="game light" on.keydown={press(event)}>
    <Stage/>
    <Dossier/>
    if commands.is_help_open { <Help/> }
    <tooltips.Tooltips/>
  </main>
}
