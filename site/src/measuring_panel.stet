// The controls that go with a measurement.
import icons { Icon }
import ./distances { Distances }
import ./game
import ./measurement { Measurement }
import ./species { color_of, name_of }
import ./words { group_text, origin_name, steps_text }

pub view MeasuringPanel(measured: Measurement) {
  <section class="measuring" aria-label="Measurement">
    if not measured.borders.is_empty() { <Sides measured={measured}/> }
    <Kinds measured={measured}/>
    <Steps measured={measured}/>
    <div class="ending">
      <CrossOut measured={measured}/>
      <button
        class="icon"
        aria-label="Put the group away"
        data-tip="Put the group away"
        aria-disabled={measured.kind is none}
        on.click={game.pick_kind(none)}
      >
        <Icon name={icons.eye_off}/>
      </button>
    </div>
    <Distances measured={measured}/>
  </section>
}

view Sides(measured: Measurement) {
  <div class="sides">
    <button aria-pressed={measured.border() is not none} on.click={game.next_border()}>
      "Both sides"
    </button>
    if measured.border() is not none {
      <div class="segmented" role="group" aria-label="Side">
        for side in measured.sides() key side.fish {
          <button
            class="side"
            style.color={color_of(side.fish)}
            aria-pressed={measured.origin == side.cell}
            on.click={game.pick_side(side.cell)}
          >
            {origin_name(measured, side.cell)}
          </button>
        }
      </div>
    }
  </div>
}

view Kinds(measured: Measurement) {
  <div class="segmented" role="group" aria-label="Kind of group">
    for kind in measured.kinds() {
      <button aria-pressed={measured.kind == kind} on.click={game.pick_kind(kind)}>
        {kind.title}
      </button>
    }
  </div>
}

view Steps(measured: Measurement) {
  <div class="steps" class.idle={measured.kind?.counts_steps == false}>
    <span aria-hidden="true">{steps_text([measured.steps])}</span>
    <button class="icon" aria-label="One step fewer" on.click={game.pick_steps(measured.steps - 1)}>
      <Icon name={icons.minus}/>
    </button>
    <input
      type="range"
      aria-label="Steps"
      min="0"
      max={measured.farthest(game.puzzle.reef)}
      value={measured.steps}
      on.input={game.pick_steps(value)}
    />
    <button class="icon" aria-label="One step more" on.click={game.pick_steps(measured.steps + 1)}>
      <Icon name={icons.plus}/>
    </button>
  </div>
}

// It isn't `disabled`, or it would lose the keyboard's focus each time that it's used.
view CrossOut(measured: Measurement) {
  (name, count) = (name_of(game.chosen), game.group_homes.size)

  <button class="cross-out" aria-disabled={count == 0} on.click={game.cross_out_group()}>
    if measured.group() is some(group) {
      if count == 0 {
        <strong>"No homes to cross out for {name}"</strong>
      } else {
        <strong>"Cross out {count.with_noun("home", "homes")} for {name}"</strong>
      }
      <small>{group_text(measured, group)}</small>
    } else {
      "Pick a group to cross out for {name}"
    }
  </button>
}
