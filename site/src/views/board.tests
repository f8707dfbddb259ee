import test_tabs { BrowserTab, css, open_tab }

with test_tabs

// What's printed on a key: with Shift, with AltGr and Shift, alone, and with AltGr.
fn corners(tab: BrowserTab, key: Str) -> List<Text> {
  ["shift", "alt-gr-shift", "plain", "alt-gr"].map(
    corner => tab.texts(css("main [data-key={key}] .{corner}-corner")).join("")
  )
}

test "the keyboard shows its dead keys, and the letters that each key finishes" {
  tab = open_tab("/")
  expect corners(tab, "e") == ["E", "", "éèêë", ""]
  expect corners(tab, "quote") == ["\"", "", "'", ""]
  expect tab.texts(css("main .key .dead")) == ["`", "^", "\"", "'", "/"]
  expect tab.count(css("main .key.waits")) == 4
}

test "the keyboard redraws for another keyboard and another language" {
  tab = open_tab("/")
  expect tab.count(css("main [data-key=left_extra]")) == 0
  tab.type("Your keyboard", "German (QWERTZ)")
  tab.type("Letters you need", "Polish")
  expect corners(tab, "left_extra") == [">", "", "<", "|"]
  expect corners(tab, "y") == ["Z", "", "źż", ""]
  expect corners(tab, "e") == ["E", "", "ę", "€"]
}

test "a key that's taken over shows its letter, and its old signs behind AltGr" {
  tab = open_tab("/")
  tab.click("Keys of their own")
  expect corners(tab, "backquote") == ["", "~", "é", "`"]
}

// The things that are drawn on these keys, and that run over another.
fn overlapping(tab: BrowserTab, keys: Str) -> List<Text> {
  things = css("{keys} :is(.legend, .endings)")
  (names, boxes) = (tab.texts(things), tab.bounding_boxes(things))
  var found = List<Text>()
  for later, box in boxes {
    for earlier in 0..later {
      if box.overlaps(boxes[earlier]) { found.push("{names[earlier]} and {names[later]}") }
    }
  }

  found
}

test "seven letters on the E key and six on the A key can be read, on screen and on paper" {
  set_time_limit(120s)
  tab = open_tab("/")
  tab.paste("Other letters", "áãäåēęě")
  tab.click("Key chart")
  for is_printing in [false, true] {
    tab.set_printing(is_printing)
    expect overlapping(tab, ":is([data-key=e], [data-key=a])") == []
    expect tab.texts(css(".letter-table td:first-child .glyph")).join("")
      == "éèêëàâîïôùûçœ«»áãäåēęě"
  }
}
