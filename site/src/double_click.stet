// When a click or a tap closes a dialog, the second half of a double one would land on the page
// beneath. Stet's own guard misses the reef, the slider, and the button that opened the dialog.
import browser
import ./draw/layout { Point }

// `time` is the event's own, in milliseconds, since making a reef can hold up the handlers.
data Click { at: Point, time: F64 }

const longest_pause = 500.0

var last_in_dialog: Click? = none
var is_dropping = false

// The page's `main`, inside which that second half does nothing.
pub view GuardedMain(children: view(), ...main) {
  <main
    ...
    on.mount={shield_controls()}
    on.pointerup={if has_dialog() { @last_in_dialog = click_of(event) }}
    on.pointerdown={begin_press(event)}
  >
    children()
  </main>
}

// Whatever acts as soon as it's pressed has to ask this itself, since it hears before `main` does.
// A capturing listener would hear sooner, but its event's time isn't on a page test's clock.
pub fn is_second_half(press: PointerEvent) -> Bool {
  first = @last_in_dialog else return false
  second = click_of(press)
  farthest_pixels = if press.touch or press.pen { 32.0 } else { 10.0 }
  second.time - first.time < longest_pause
    and (second.at - first.at).length() <= farthest_pixels
    and not has_dialog()
}

fn begin_press(event: PointerEvent) {
  @is_dropping = is_second_half(event)
  if @is_dropping { event.prevent_default() } else { @last_in_dialog = none }
}

// These listeners capture, so that no control hears the rest of a press that's being dropped.
fn shield_controls() {
  // A press inside a dialog never reaches `begin_press`.
  window.on_pointerdown(_ => @is_dropping = false, capture: true)
  window.on_touchstart(event => drop(event), capture: true, passive: false)

  // A click that's made by a key has no count.
  window.on_click(event => if event.detail > 0 { drop(event) }, capture: true)
}

fn drop(event: Event) {
  if not @is_dropping { return }
  event.prevent_default()
  event.stop_propagation()
}

fn click_of(event: PointerEvent) -> Click {
  Click { at: Point { x: event.client_x, y: event.client_y }, time: event.time_stamp }
}

fn has_dialog() -> Bool { document.query_selector("dialog") is not none }
