// Typing by a drawn key opens the Practice tab, but has to leave the keys under the student's
// finger, even if the box is then out of sight. A browser would shift them in three ways:
//
// - It scrolls a page that has come to end above the window's bottom. So the workbench keeps
//   whatever height it had down to there, until the student picks a tab.
// - It scrolls to whatever takes the focus. So only the box is scrolled, within itself.
// - A new scroll bar pushes them aside. So frame.css always keeps room for one.
import browser
import page
import ../state/panels { Panel }

// Both are in pixels.
const caret_margin = 16.0
var kept_height = 0.0

pub view Workbench(children: view()) {
  <main class="workbench" style.min-height="{@kept_height}px">children()</main>
}

pub fn pick_panel(panel: Panel) {
  panels.show(panel)
  @kept_height = 0.0
}

pub action open_practice() {
  restart if running

  bench = page.rect(".workbench") else panic("the workbench is always drawn")
  (_, window_height) = Window.size()
  @kept_height = min(bench.height, F64(window_height) - bench.y)
  panels.show(:practice)

  await next_draw()
  focus_practice_box()
}

fn focus_practice_box() {
  box = document.element("div#practice-box")
  box.focus(prevent_scroll: true)

  frame = box.get_bounding_client_rect()
  caret = document.element("span#caret").get_bounding_client_rect()
  above = frame.top + caret_margin - caret.top
  below = caret.bottom + caret_margin - frame.bottom
  box.scroll_top += max(below, 0.0) - max(above, 0.0)
}
