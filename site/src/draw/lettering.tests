// The only tests that look at painted digits. They depend on the system's font.
import test_tabs { TestColor, css, open_tab, wait }
import ../support/canvas { Canvas, canvas_of, next_frame, sapphire }
import ../support/diver { sweep }

with test_tabs

// Of all the digits, only 0 has strokes on both sides and nothing down its middle.
fn shows_zero(canvas: Canvas, name: Str, x: F64, y: F64, paper: TestColor) -> Bool {
  offsets = [2.0, 3.0, 4.0, 5.0]
  [-3.0, -1.5, 0.0, 1.5, 3.0].all(down => not is_inked(canvas.color(name, x, y + down), paper))
    and offsets.any(across => is_inked(canvas.color(name, x - across, y), paper))
    and offsets.any(across => is_inked(canvas.color(name, x + across, y), paper))
}

fn is_inked(paint: TestColor, paper: TestColor) -> Bool { (paint.g - paper.g).abs() > 70 }

test "rings are numbered from 0, and spread outward each time that they're asked for" {
  tab = open_tab("/")
  canvas = canvas_of(tab)
  tab.set_frame_rate(10)
  tab.click("Measure")
  wait(3s)
  sweep(tab, "C2")
  wait(400ms)
  dark = TestColor { r: 8, g: 34, b: 47, a: 255 }
  expect shows_zero(canvas, "C2", 0.0, 0.0, dark) and not shows_zero(canvas, "C3", 0.0, 0.0, dark)
  expect canvas.color("C3", 0.0, 0.0).a == 255 and canvas.color("F7", 0.0, 0.0).a == 0
  wait(1s)
  expect canvas.color("F7", 0.0, 0.0).a == 255
}

test "the clue for a garden of 10 ends in a 0" {
  tab = open_tab("/?reef=pool-5")
  canvas = canvas_of(tab)
  next_frame()
  expect tab.has_text(css("[aria-label=Clues]"), "E6: Sapphire’s garden of 10")
  expect shows_zero(canvas, "E6", 6.5, 6.0, sapphire)
}
