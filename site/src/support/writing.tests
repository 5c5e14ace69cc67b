// Reads back the reef's letters and numbers, from the Lettering port, just before they'd be
// painted.
import test_tabs { wait }
import ../draw/layout { Label, Point, cell_under, center_of }
import ../draw/lettering { Lettering }
import ../draw/shapes { Pen, ink }
import ../rules/clues { Clue, Patch }
import ../rules/gardens { Fish }
import ../rules/grid
import ./canvas { Canvas, paints }

// It paints nothing, so a label's place shows what the label would be written on.
pub data UnpaintedLettering {}

pub UnpaintedLettering is Lettering {
  fn write(self, _pen: Pen, _label: Label, _color: Str) {}
}

pub const initials = ["L", "S", "G", "H", "T"]

pub data Written { label: Label, color: Text }

// What the next frame writes. A wait can draw several that are alike, so repeats are left out.
pub fn next_writing() -> List<Written> {
  earlier = Lettering.write.calls.size
  wait(250ms)
  var found = List<Written>()
  for call in Lettering.write.calls[earlier..] {
    written = Written { label: call.args.label, color: call.args.color }
    if not found.has(written) { found.push(written) }
  }

  found
}

// What the next frame writes in type of at least 9 pixels, each after the name of its cell.
pub fn legible(canvas: Canvas) -> List<Text> {
  found = next_writing().filter(it => it.label.size * canvas.camera.scale >= 9.0).map(it => {
    cell = cell_under(canvas.depth, it.label.center) else panic("a label is off the reef")
    "{grid.name_of(cell)}={it.label.text}"
  })

  found.sorted()
}

// Something that a clue has to say, on its fish's color and close to this point.
data Sign { text: Text, fish: Fish, near: Point }

fn signs_of(clue: Clue) -> List<Sign> {
  match clue {
    :border(near, far) => [beside_border(near, far), beside_border(far, near)]
    :dispute(cell, first, second) => [
      initial(first, center_of(cell) + Point { x: -13.0 }),
      initial(second, center_of(cell) + Point { x: 13.0 }),
    ]
    :garden(patch, size) => [
      initial(patch.fish, center_of(patch.cell) + Point { y: -11.0 }),
      Sign { text: "{size}", fish: patch.fish, near: center_of(patch.cell) + Point { y: 6.0 } },
    ]
  }
}

fn initial(fish: Fish, near: Point) -> Sign { Sign { text: initials[fish], fish, near } }

fn beside_border(own: Patch, across: Patch) -> Sign {
  initial(own.fish, center_of(own.cell).toward(center_of(across.cell), 0.37))
}

pub fn expect_clues(canvas: Canvas, writing: [Written]) {
  signs = canvas.board.clues.flat_map(signs_of)
  inked = writing.filter(it => it.color == ink).map(it => it.label)
  expect inked.size == signs.size
  for sign in signs {
    there = inked.filter(label => (label.center - sign.near).length() < 2.0 and label.size >= 12.0)
    expect there.map(label => label.text) == [sign.text]
    expect canvas.paint_at(sign.near) == paints[sign.fish]
  }
}

pub fn expect_uncovered(canvas: Canvas, writing: [Written]) {
  for written in writing.filter(it => it.color == ink) {
    (center, reach) = (written.label.center, written.label.size * 0.22)
    paper = canvas.paint_at(center)
    expect paints.has(paper)
    for (x, y) in [(reach, 0.0), (-reach, 0.0), (0.0, reach), (0.0, -reach)] {
      expect canvas.paint_at(center + Point { x, y }) == paper
    }
  }
}

pub fn expect_no_label_hidden(canvas: Canvas) {
  writing = next_writing()
  expect_clues(canvas, writing)
  expect_uncovered(canvas, writing)
}
