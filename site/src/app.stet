import widgets/tooltips { Tooltips }
import ./panel { Panel }
import ./stage { Stage }

view Page() {
  <main class="game dark">
    <header><h1>"Damselfish " <em>"Garden Borders"</em></h1></header>
    <Stage/>
    <Panel/>
    <Tooltips/>
  </main>
}
