import test_tabs { BoundingBox, BrowserTab, css, open_blank_tab, open_tab, wait }
import ../state/panels { Panel }
import ./board { is_inside }

with test_tabs

const left_shift = ".key.shift:not(.shift + .shift)"

test "the drawn keys type in the practice box, and a modifier lasts for one stroke" {
  tab = open_tab("/")
  tab.click(css(left_shift))
  tab.click("C key")
  tab.click("' key")
  tab.click("Space")
  tab.click("E key")
  tab.click("X key")
  tab.click("Backspace")
  expect tab.texts(css(".typed")) == ["C'e"]
  expect tab.is_focused("Practice box")
}

test "while a dead key waits, the keys show what they would make" {
  tab = open_tab("/")
  tab.click("` key")
  expect tab.texts(css(".live .next .added")) == ["è", "ù", "à"]
  tab.click(css(left_shift))
  expect tab.texts(css(".live .next .added")) == ["È", "Ù", "À"]
}

test "after the compose key, the keys show the lone letters and the accents, and then the rest" {
  tab = open_tab("/")
  tab.click("Compose key")
  tab.click("` key")
  expect tab.texts(css(".live .next .dead")) == ["`", "'", "/"]
  expect tab.texts(css(".live .next .legend:not(.dead)")) == ["ç"]
  tab.click(css(left_shift))
  expect tab.texts(css(".live .next .legend:not(.dead)")) == ["Ç", "«", "»"]
  tab.click(css(left_shift))
  tab.click("/ key")
  expect tab.texts(css(".live .next .legend")) == ["œ"]
}

test "the next key is lit, with its modifiers, and Backspace after a mistake" {
  tab = open_tab("/")
  expect tab.count(css(".due")) == 0
  tab.click("Practice")
  expect tab.texts(css(".due")) == ["C ç", "Shift", "Shift"]
  tab.press_in("Practice box", "shift+c")
  tab.press("'")
  expect tab.texts(css(".due")) == ["Space"]
  tab.press("e")
  expect tab.texts(css(".due")) == ["Backspace"]
}

test "a modifier that's down when the focus leaves doesn't stick" {
  tab = open_tab("/")
  tab.click("Practice")
  tab.focus("Practice box")
  tab.key_down("alt")
  expect tab.attribute("AltGr", "aria-pressed") == "true"
  tab.focus("Other letters")
  tab.key_up("alt")
  expect tab.attribute("AltGr", "aria-pressed") == "false"
}

test "the keys that have changed are colored, and AltGr is lit when it's due" {
  tab = open_tab("/")
  tab.type("Letters you need", "German")
  tab.click("Held modifier")
  expect tab.texts(css(".live .gains")) == ["U ü", "O ö", "A ä", "S ß"]
  tab.click("Practice")
  tab.press_in("Practice box", "shift+j")
  expect tab.texts(css(".due")) == ["U ü", "AltGr"]
}

test "on a phone, the practice box follows what's typed on the drawn keys" {
  set_time_limit(120s)
  tab = open_tab("/")
  tab.resize(360, 660)
  tab.click("Practice")
  tab.click("Type freely")
  for _ in 0..8 { tab.click("Enter") }
  tab.click(each("Enter", "Q key", "Backspace"))
  expect tab.bounding_box(css("#caret")).overlaps(tab.bounding_box("Practice box"))
}

// Goes back to a drawn key with Shift+Tab, and presses it with Enter.
fn press_by_tabbing(tab: BrowserTab, selector: Str) {
  for _ in 0..15 {
    if tab.is_focused(css(selector)) { break }
    tab.press("shift+tab")
  }

  expect tab.is_focused(css(selector))
  tab.press("enter")
}

test "a tutor with a US keyboard and no mouse can press Brazil's question mark" {
  tab = open_tab("/")
  tab.type("Your keyboard", "Brazilian (ABNT2)")
  tab.click("Practice")
  tab.click("Type freely")
  press_by_tabbing(tab, ".live .shift + .shift")
  press_by_tabbing(tab, ".live [data-key=right_extra]")
  expect tab.texts(css(".typed")) == ["?"] and tab.is_focused("Practice box")
}

table Screen   | width: Int | height: Int | is_touched: Bool {
  sideways     | 844        | 390         | true
  small_phone  | 375        | 553         | true
  narrow_phone | 360        | 560         | true
  laptop       | 1366       | 625         | false
  tall_phone   | 390        | 844         | true
  desktop      | 1280       | 900         | false
}

fn Screen.open(self) -> BrowserTab {
  tab = open_blank_tab()
  if @is_touched { tab.add_touch_screen() }
  tab.resize(@width, @height)
  tab.visit("/")
  tab
}

// Scrolls the keyboard's top as near to `y` as the page allows.
fn scroll_keys_to(tab: BrowserTab, y: F64) {
  tab.hover("Space")
  tab.scroll_by("Space", 0.0, tab.bounding_box(css(".live")).y - y)
}

// A key that has been pressed takes a moment to come back up.
fn key_boxes(tab: BrowserTab) -> List<BoundingBox> {
  wait(300ms)
  tab.bounding_boxes(css(".live .key"))
}

fn Screen.press(self, tab: BrowserTab, key: Str) {
  if @is_touched { tab.tap(key) } else { tab.click(key) }
}

test "on a short screen, E stays where it is for a second tap" {
  set_time_limit(120s)
  screen = each(Screen.sideways, Screen.small_phone, Screen.narrow_phone, Screen.laptop)
  tab = screen.open()
  board = tab.bounding_box(css(".live"))
  scroll_keys_to(tab, each(0.0, (F64(screen.height) - board.height).floor()))
  before = key_boxes(tab)
  expect before.all(key => key.y >= 0.0 and key.y + key.height <= F64(screen.height))
  for _ in 0..2 {
    screen.press(tab, "E key")
    expect key_boxes(tab) == before
  }

  expect tab.texts(css(".mistyped")) == ["ee"]
}

// The page grows or shrinks when the Practice tab takes another's place.
test "typing moves no drawn key, from any tab, on any screen, however far the page is scrolled" {
  set_time_limit(120s)
  screen = each(Screen.all)
  tab = screen.open()
  board = tab.bounding_box(css(".live"))
  for panel in Panel.all {
    for y in [F64(screen.height) - board.height, board.height * -0.6] {
      tab.click(panel.label)
      scroll_keys_to(tab, y.floor())
      before = key_boxes(tab)
      screen.press(tab, "Space")
      expect key_boxes(tab) == before and tab.is_focused("Practice box")
    }
  }
}

test "the drawn keys stay while the box fills and empties, and it scrolls to its own caret" {
  set_time_limit(120s)
  screen = each(Screen.sideways, Screen.laptop)
  tab = screen.open()
  tab.click("Practice")
  tab.click("Type freely")
  for key in ["Enter", "Backspace"] {
    scroll_keys_to(tab, 0.0)
    before = tab.bounding_box(css(".live"))
    for _ in 0..7 {
      screen.press(tab, key)
      expect tab.bounding_box(css(".live")) == before
      expect is_inside(tab.bounding_box(css("#caret")), tab.bounding_box("Practice box"))
    }
  }
}

test "the drawn keys stay when a tap takes the sample's editor away, and the real keys still scroll" {
  set_time_limit(120s)
  tab = Screen.sideways.open()
  tab.click("Edit the text")
  scroll_keys_to(tab, 0.0)
  before = key_boxes(tab)
  tab.tap("E key")
  expect key_boxes(tab) == before
  expect tab.bounding_box(css("#caret")).y > 390.0

  tab.press("e")
  caret = tab.bounding_box(css("#caret"))
  expect caret.y >= 0.0 and caret.y + caret.height <= 390.0
}
