// Which panel is open under the keyboard.

pub table Panel | label: Str {
  sample        | "Sample text"
  practice      | "Practice"
  chart         | "Key chart"
  install       | "Install"
}

pub var open = Panel.sample

pub fn show(panel: Panel) { @open = panel }
