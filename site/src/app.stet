import ./views/dossier { Dossier }
import ./views/stage { Stage }

view Page() {
  <main class="game light"><Stage/><Dossier/></main>
}
