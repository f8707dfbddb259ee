// What a student does on the page, and reads off it.
import test_tabs { BrowserTab, css, open_tab }
import ../catalog/keyboards { Keyboard, x11_legend }
import ../rules/keys { Stroke }
import ./sequences { read_strokes }

// Makes the three choices in a fresh tab, and then opens a panel. Each goes by its label.
pub fn open_panel(panel: Str, keyboard: Str, language: Str, method: Str) -> BrowserTab {
  tab = open_tab("/")
  tab.type("Your keyboard", keyboard)
  tab.type("Letters you need", language)
  tab.click(method)
  tab.click(panel)
  tab
}

pub fn keyboard_in(tab: BrowserTab) -> Keyboard {
  Keyboard.from_name(tab.value("Your keyboard")) else panic("that's no keyboard")
}

// Copies a link, and returns all of it but the site's name, as `open_tab` and `visit` take it.
pub fn copied_address(tab: BrowserTab) -> Text {
  tab.click("Copy a link")
  link = tab.copied() else panic("no link was copied")
  "/{link.cut_text("://").1?.cut('/').1 else panic("{link} has no path")}"
}

// The cells of the Letters table, less the blank ones for letters with no capital.
pub fn charted(tab: BrowserTab) -> List<Text> {
  tab.click("Key chart")
  tab.texts(css(".letter-table tbody td")).filter(cell => not cell.is_empty())
}

// Presses a sequence on the chosen keyboard, wherever the focus is. A test's own keyboard is a US
// one, so the two keys that it lacks are pressed on the drawn keyboard.
pub fn press(tab: BrowserTab, sequence: Str) {
  for stroke in read_strokes(keyboard_in(tab), sequence) {
    if stroke.key is :left_extra | :right_extra {
      if stroke.alt_gr { press_drawn_key(tab, ".live .alt_gr") }
      if stroke.shift { press_drawn_key(tab, ".live .shift + .shift") }
      press_drawn_key(tab, ".live [data-key={stroke.key.name}]")
    } else {
      tab.press(name_for_browser(stroke))
    }
  }
}

// A student with no mouse has to be able to reach it by Tab.
fn press_drawn_key(tab: BrowserTab, selector: Str) {
  expect tab.attribute(css(selector), "tabindex") == "0"
  tab.press_in(css(selector), "enter")
}

fn name_for_browser(stroke: Stroke) -> Text {
  key = stroke.key
  held = (if stroke.alt_gr { "alt+" } else { "" }) + (if stroke.shift { "shift+" } else { "" })
  held + if key is :space | :enter { "{key.name}" } else { x11_legend(:us, Stroke { key }) }
}

// What's in the practice box, up to any mistake.
pub fn typed(tab: BrowserTab) -> Text { tab.texts(css(".typed")).join("") }

// Presses a sequence under "Type freely", and returns what that adds to the student's writing.
pub fn type_freely(tab: BrowserTab, sequence: Str) -> Text {
  tab.click("Practice")
  tab.click("Type freely")
  before = typed(tab)
  press(tab, sequence)
  typed(tab).strip_prefix(before) else panic("the earlier writing has changed")
}
