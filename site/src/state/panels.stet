// Which panel is open under the keyboard.
import page

pub table Panel | label: Str {
  sample        | "Sample text"
  practice      | "Practice"
  chart         | "Key chart"
  install       | "Install"
}

pub var open = Panel.sample

// The height that the workbench keeps, in pixels, whatever is in the panel.
pub var held_height = 0.0

pub fn show(panel: Panel) {
  @open = panel
  @held_height = 0.0
}

// If the page came to end above the window's bottom, the browser would scroll it, and the drawn
// keys with it. So the workbench keeps whatever it has down to there.
pub fn show_in_place(panel: Panel) {
  bench = page.rect(".workbench") else panic("the workbench is always drawn")
  (_, window_height) = Window.size()
  @open = panel
  @held_height = min(bench.height, F64(window_height) - bench.y)
}
