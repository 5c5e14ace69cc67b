// Every letter and number on a canvas goes through this port, so that a test can read them back.
import browser
import ./layout { Label, widest_label }
import ./shapes { Pen }

pub port Lettering {
  write(pen: Pen, label: Label, color: Str)
}

pub data CanvasLettering {}

pub CanvasLettering is Lettering {
  fn write(self, pen: Pen, label: Label, color: Str) {
    pen.font = "700 {label.size}px ui-rounded, system-ui, sans-serif"
    pen.text_align = :center
    pen.fill_style = color
    pen.fill_text(label.text, label.center.x, label.center.y + label.size * 0.36, widest_label)
  }
}
