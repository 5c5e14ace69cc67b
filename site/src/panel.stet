// The controls beside the reef.
import icons { Icon }
import ./game
import ./pictures { FishPicture }
import ./rules/gardens { Fish }
import ./species { color_of, name_of }

pub view Panel() {
  <aside>
    <div class="school" role="group" aria-label="Fish to find">
      for fish in 0..game.puzzle.fish_count() { <FishCard fish={fish}/> }
    </div>
    <Actions/>
  </aside>
}

view FishCard(fish: Fish) {
  homes = game.open.get(fish) else return

  <button
    class="plain fish"
    style.color={color_of(fish)}
    aria-pressed={game.chosen == fish}
    on.click={game.choose(fish)}
  >
    <FishPicture fish={fish}/>
    <strong>{name_of(fish)}</strong>
    <small>"{homes.size.with_noun("home", "homes")} left"</small>
  </button>
}

view Actions() {
  <div class="actions">
    <button
      class="icon"
      aria-label="Undo"
      data-tip="Undo"
      disabled={not game.can_undo}
      on.click={game.step_back()}
    >
      <Icon name={icons.undo_2}/>
    </button>
    <button
      class="icon"
      aria-label="Redo"
      data-tip="Redo"
      disabled={not game.can_redo}
      on.click={game.step_forward()}
    >
      <Icon name={icons.redo_2}/>
    </button>
    <button
      class="icon"
      aria-label="Start over"
      data-tip="Start over"
      disabled={game.shown.is_blank()}
      on.click={game.start_over()}
    >
      <Icon name={icons.eraser}/>
    </button>
  </div>
}
