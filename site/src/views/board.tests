import test_tabs { BoundingBox, BrowserTab, css, open_tab }
import ../catalog/keyboards { Keyboard }
import ../methods/design { Method }
import ../rules/keys { Stroke }
import ../state/choices { Choices }
import ../testing/fixtures { accent_on, russian }

with test_tabs

// What's printed on a key: with Shift, with AltGr and Shift, alone, and with AltGr.
fn corners(tab: BrowserTab, key: Str) -> List<Text> {
  ["shift", "alt-gr-shift", "plain", "alt-gr"].map(
    corner => tab.texts(css("main [data-key={key}] .{corner}-corner")).join("")
  )
}

test "the keyboard shows its dead keys, and the letters that each key finishes" {
  tab = open_tab("/")
  expect corners(tab, "e") == ["E", "", "éèêë", ""]
  expect corners(tab, "quote") == ["\"", "", "'", ""]
  expect tab.texts(css("main .key .dead")) == ["`", "^", "\"", "'", "/"]
  expect tab.count(css("main .key.waits")) == 4
}

test "the keyboard redraws for another keyboard and another language" {
  tab = open_tab("/")
  expect tab.count(css("main [data-key=left_extra]")) == 0
  tab.type("Your keyboard", "German (QWERTZ)")
  tab.type("Letters you need", "Polish")
  expect corners(tab, "left_extra") == [">", "", "<", "|"]
  expect corners(tab, "y") == ["Z", "", "źż", ""]
  expect corners(tab, "e") == ["E", "", "ę", "€"]
}

test "a key that's taken over shows its letter, and its old signs behind AltGr" {
  tab = open_tab("/")
  tab.click("Keys of their own")
  expect corners(tab, "backquote") == ["", "~", "é", "`"]
}

// The things that are drawn on these keys, and that run over another.
fn overlapping(tab: BrowserTab, keys: Str) -> List<Text> {
  things = css("{keys} :is(.legend, .endings)")
  (names, boxes) = (tab.texts(things), tab.bounding_boxes(things))
  var found = List<Text>()
  for later, box in boxes {
    for earlier in 0..later {
      if box.overlaps(boxes[earlier]) { found.push("{names[earlier]} and {names[later]}") }
    }
  }

  found
}

test "seven letters on the E key and six on the A key can be read, on screen and on paper" {
  set_time_limit(120s)
  tab = open_tab("/")
  tab.paste("Other letters", "áãäåēęě")
  tab.click("Key chart")
  for is_printing in [false, true] {
    tab.set_printing(is_printing)
    expect overlapping(tab, ":is([data-key=e], [data-key=a])") == []
    expect tab.texts(css(".letter-table td:first-child .glyph")).join("")
      == "éèêëàâîïôùûçœ«»áãäåēęě"
  }
}

pub fn is_inside(inner: BoundingBox, outer: BoundingBox) -> Bool {
  outer.x <= inner.x
    and inner.x + inner.width <= outer.x + outer.width
    and outer.y <= inner.y
    and inner.y + inner.height <= outer.y + outer.height
}

fn expect_every_key_readable(tab: BrowserTab) {
  expect overlapping(tab, ".key") == []
  expect not tab.overflows_horizontally(css("[data-key]"))
  keys = tab.bounding_boxes(css("[data-key]"))
  for box in tab.bounding_boxes(css(".key :is(.legend, .endings)")) {
    expect keys.any(key => is_inside(box, key))
  }
}

// The most letters that can be pasted, with many on one base, wide ones, and enough with no base to
// reach the keys that have signs. Dead keys take all four corners of the key where most of them
// end.
fn crowded_choices(keyboard: Keyboard) -> Choices {
  other_letters = "áãäåāăąȧēĕėęěẽæǣǽǆ字😀{russian}αβγδεζη"
  var chosen = Choices { keyboard, method: :dead_keys, other_letters }
  for move in [
    accent_on(:caron, Stroke { key: :e }),
    accent_on(:ring, Stroke { key: :e, shift: true }),
    accent_on(:breve, Stroke { key: :e, alt_gr: true }),
    accent_on(:dot, Stroke { key: :e, shift: true, alt_gr: true }),
  ] {
    chosen.add_move(move)
  }

  chosen
}

// 703 pixels is the width of A4, less its margins.
test "whatever is on a key is clear of the rest and inside the key, at any width and on paper" {
  set_time_limit(5m)
  tab = open_tab("/#choices={crowded_choices(each(Keyboard.all)).code()}")
  expect tab.value("Other letters").char_count() == 60
  for method in Method.all {
    tab.click(method.label)
    for (width, is_printing) in [(703, true), (320, false), (600, false), (1280, false)] {
      tab.resize(width, 800)
      tab.set_printing(is_printing)
      expect_every_key_readable(tab)
    }
  }
}

test "a crowded key shows only what it would do next while Shift is down, and no key moves" {
  set_time_limit(120s)
  tab = open_tab("/#choices={crowded_choices(:german).code()}")
  at_rest = tab.bounding_boxes(css("[data-key]"))
  tab.click(css(".shift + .shift"))
  expect tab.texts(css("main [data-key=a]")) == ["A"]
  expect tab.bounding_boxes(css("[data-key]")) == at_rest
}
