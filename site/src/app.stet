import widgets/tooltips
import ./views/dossier { Dossier }
import ./views/stage { Stage }

view Page() {
  <main class="game light">
    <Stage/>
    <Dossier/>
    <tooltips.Tooltips/>
  </main>
}
