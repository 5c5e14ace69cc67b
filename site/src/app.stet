import icons { Icon }
import site
import widgets/toasts { ToastList }
import widgets/tooltips { Tooltips }
import ./backdrop { Backdrop }
import ./chart { Chart }
import ./double_click { GuardedMain }
import ./draw/lettering { CanvasLettering, Lettering }
import ./game
import ./guide { Guide, Legend }
import ./keyboard
import ./panel { Panel }
import ./pointer
import ./stage { Stage }

with Lettering = CanvasLettering {}

const config = site.Config { base: "./" }

view Page() {
  var shows_chart = false
  var shows_guide = false

  <GuardedMain
    class="game dark"
    on.pointerdown={pointer.notice_pinch(event)}
    on.keydown={keyboard.run_shortcut(event)}
  >
    <Backdrop/>
    <header>
      <h1>"Damselfish " <em>"Garden Borders"</em></h1>
      <button data-tip="Choose a reef" on.click={@shows_chart = true}>
        <Icon name={icons.map}/>{game.dive.title()}<Icon name={icons.chevron_down}/>
      </button>
      <button aria-label="How to play" on.click={@shows_guide = true}>
        <Icon name={icons.book_open}/><span class="wide-only">"How to play"</span>
      </button>
    </header>
    <Stage/>
    <Panel/>
    <Legend/>
    if @shows_guide { <Guide on.close={@shows_guide = false}/> }
    if @shows_chart { <Chart on.close={@shows_chart = false}/> }
    <ToastList/>
    <Tooltips/>
  </GuardedMain>
}
