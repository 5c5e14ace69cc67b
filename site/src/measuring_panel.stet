// The controls that go with a measurement.
import ./distances { Distances }
import ./game
import ./measurement { Measurement }

pub view MeasuringPanel(measured: Measurement) {
  <section class="measuring" aria-label="Measurement">
    if not measured.borders.is_empty() { <Sides measured={measured}/> }
    <Distances measured={measured}/>
  </section>
}

view Sides(measured: Measurement) {
  <div class="sides">
    <button aria-pressed={measured.border() is not none} on.click={game.next_border()}>
      "Both sides"
    </button>
  </div>
}
