// The controls beside the reef.
import icons { Icon }
import ./coach { Coach }
import ./game
import ./measuring_panel { MeasuringPanel }
import ./pictures { FishPicture }
import ./press
import ./rules/gardens { Fish }
import ./species { color_of, name_of }
import ./stroke { Tool }

pub view Panel() {
  // A finger can press a button while the mouse is dragging. That ends the drag, as a key does.
  <aside class.compact={game.measured is not none} on.pointerup={press.let_go()}>
    <p class="brief">"Find the {game.puzzle.fish_count()} fish that hide on this reef."</p>
    <div class="school" role="group" aria-label="Fish to find">
      for fish in 0..game.puzzle.fish_count() { <FishCard fish={fish}/> }
    </div>
    <div class="segmented tools" role="group" aria-label="Tool">
      <ToolButton tool={:pencil}><Icon name={icons.pencil}/>"Pencil"</ToolButton>
      <ToolButton tool={:place}><Icon name={icons.fish}/>"Place"</ToolButton>
      <ToolButton tool={:measure}><Icon name={icons.radar}/>"Measure"</ToolButton>
    </div>
    <Actions/>
    if game.measured is some(measured) { <MeasuringPanel measured={measured}/> }
    <Coach/>
  </aside>
}

view FishCard(fish: Fish) {
  <button
    class="plain fish"
    style.color={color_of(fish)}
    aria-pressed={game.chosen == fish}
    on.click={game.choose(fish)}
  >
    <FishPicture fish={fish}/>
    <strong>{name_of(fish)}</strong>
    <small>{progress_of(fish)}</small>
  </button>
}

fn progress_of(fish: Fish) -> Text {
  garden = game.plots.count(plot => plot.tenure == :owned(fish))
  if garden > 0 { return "garden of {garden}" }
  if game.shown.placed.any(patch => patch.fish == fish) { return "placed" }
  "{game.shown.open_homes(game.puzzle.reef, fish).size.with_noun("home", "homes")} left"
}

view ToolButton(tool: Tool, children: view()) {
  <button aria-pressed={game.tool == tool} disabled={game.is_solved} on.click={game.pick_up(tool)}>
    children()
  </button>
}

view Actions() {
  <div class="actions">
    <button class="primary" disabled={game.is_celebrating} on.click={game.ask_for_hint()}>
      if game.is_solved and not game.is_celebrating {
        <Icon name={icons.check}/>"Finish"
      } else {
        <Icon name={icons.lightbulb}/>"Hint"
      }
    </button>
    <button
      class="icon"
      aria-label="Undo"
      data-tip="Undo"
      disabled={not game.can_undo}
      on.click={game.step_back()}
    >
      <Icon name={icons.undo_2}/>
    </button>
    <button
      class="icon"
      aria-label="Redo"
      data-tip="Redo"
      disabled={not game.can_redo}
      on.click={game.step_forward()}
    >
      <Icon name={icons.redo_2}/>
    </button>
    <button
      class="icon"
      aria-label="Start over"
      data-tip="Start over"
      disabled={game.shown.is_blank()}
      on.click={game.start_over()}
    >
      <Icon name={icons.eraser}/>
    </button>
  </div>
}
