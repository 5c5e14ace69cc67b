import icons { Icon }
import site
import widgets/tooltips { Tooltips }
import ./chart { Chart }
import ./game
import ./keyboard
import ./panel { Panel }
import ./stage { Stage }

const config = site.Config { base: "./" }

view Page() {
  var shows_chart = false

  <main class="game dark" on.keydown={keyboard.press_anywhere(event)}>
    <header>
      <h1>"Damselfish " <em>"Garden Borders"</em></h1>
      <button data-tip="Choose a reef" on.click={@shows_chart = true}>
        <Icon name={icons.map}/>{game.dive.title()}<Icon name={icons.chevron_down}/>
      </button>
    </header>
    <Stage/>
    <Panel/>
    if @shows_chart { <Chart on.close={@shows_chart = false}/> }
    <Tooltips/>
  </main>
}
