import test_tabs { BrowserTab, css, open_tab }
import ../install/files { System }
import ../testing/downloads { download }
import ../testing/student { charted, type_freely }

with test_tabs

fn example(tab: BrowserTab, method: Str) -> Text {
  tab.texts(css("[data-method={method}] .example")).join("")
}

test "pointing at a key previews its cost, and a click moves the dead key there" {
  tab = open_tab("/")
  tab.type("Letters you need", "Māori")
  tab.click("Move the macron")
  expect tab.attribute(css(".due"), "data-key") == "minus"

  // The sample has nine macrons, no semicolon and one g, which is before an ā. So with G as the
  // dead key, habit types ngā as ngga.
  tab.hover("; key")
  expect tab.texts(css(".preview")) == ["Disturbs ; · 9 extra presses · 0 accidents"]
  tab.hover("G key")
  expect tab.texts(css(".preview")) == ["Disturbs g · 10 extra presses · 1 accident"]
  expect example(tab, "dead_keys") == "Shift + - then A → ā"

  tab.click("; key")
  expect example(tab, "dead_keys") == "; then A → ā"
  expect tab.count(css(".prompt")) == 0
}

test "a dead key that's moved behind AltGr stops swallowing vowels" {
  tab = open_tab("/")
  tab.click("Move the acute")
  tab.click("AltGr")
  tab.click("' key")
  expect example(tab, "dead_keys") == "AltGr + ' then E → é"
  expect tab.texts(css(".live [data-key=quote] .alt-gr-corner")) == ["´"]
  expect tab.texts(css("[data-method=dead_keys] .disturbs")) == ["Disturbs ` / ^ \""]
  expect tab.texts(css(".accidents li")) == ["\"Ici → Ïci"]
  expect tab.attribute("AltGr", "aria-pressed") == "false"
}

test "a real key can choose, but Space can't, and Escape gives up" {
  tab = open_tab("/")
  tab.click("Compose key")
  tab.click("Move the compose key")
  tab.press("space")
  tab.press("escape")
  expect example(tab, "compose") == "` then ' then E → é"
  tab.click("Move the compose key")
  tab.press("shift+]")
  expect example(tab, "compose") == "Shift + ] then ' then E → é"
  expect tab.attribute(css(".live .shift + .shift"), "aria-pressed") == "false"
}

test "the letter that was moved last has the key" {
  tab = open_tab("/")
  tab.click("Held modifier")
  for letter in ["é", "ç"] {
    tab.click("Move {letter}")
    tab.click("; key")
  }

  expect tab.texts(css(".live [data-key=semicolon] .alt-gr-corner")) == ["ç"]
  expect example(tab, "held") == "AltGr + E → é"
}

test "a move belongs to one keyboard and one method, and can be put back" {
  tab = open_tab("/")
  tab.click("Held modifier")
  tab.click("Move é")
  tab.click("Q key")
  expect example(tab, "own_keys") == "` → é"
  tab.type("Your keyboard", "US (Dvorak)")
  expect example(tab, "held") == "AltGr + E → é"
  tab.type("Your keyboard", "US (QWERTY)")
  expect example(tab, "held") == "AltGr + Q → é"
  tab.click("Put them back")
  expect example(tab, "held") == "AltGr + E → é"
  tab.click("Undo")
  expect example(tab, "held") == "AltGr + Q → é"
}

test "a move that's interrupted by another method is given up" {
  tab = open_tab("/")
  tab.click("Move the grave")
  expect tab.count(css(".prompt")) == 1
  tab.click("Held modifier")
  expect tab.count(css(".prompt")) == 0
  tab.click("Q key")
  expect tab.texts(css(".mistyped")) == ["q"]
}

// Moves are written as in "é ;, è [".
fn move_under(tab: BrowserTab, language: Str, moves: Str) {
  tab.type("Letters you need", language)
  for move in moves.split_text(", ") {
    [letter, key] = move.words().list() else panic("a move has a letter and a key")
    tab.click("Move {letter}")
    tab.click("{key} key")
  }
}

fn open_with_french_moves() -> BrowserTab {
  tab = open_tab("/")
  tab.click("Keys of their own")
  move_under(tab, "French", "é ;, è [, à '")
  tab
}

fn chart_and_files(tab: BrowserTab) -> (List<Text>, List<List<u8>>) {
  cells = charted(tab) + tab.texts(css(".displaced-table td"))
  tab.click("Install")
  (cells, System.all.map(system => download(tab, system).file.body))
}

test "two languages keep their own letters on the same keys, also after a reload" {
  tab = open_with_french_moves()
  before = chart_and_files(tab)
  move_under(tab, "German", "ö ;, ü [, ä '")
  if each(false, true) { tab.reload() }
  tab.type("Letters you need", "German")
  expect type_freely(tab, "; then [ then '") == "öüä"
  tab.type("Letters you need", "French")
  expect type_freely(tab, "; then [ then '") == "éèà"
  expect chart_and_files(tab) == before
}

test "two languages keep their own letters on the same key behind AltGr" {
  tab = open_tab("/")
  tab.click("Held modifier")
  move_under(tab, "French", "é Q")
  move_under(tab, "German", "ä Q")
  tab.type("Letters you need", "French")
  expect type_freely(tab, "AltGr + Q") == "é"
  tab.type("Letters you need", "German")
  expect type_freely(tab, "AltGr + Q") == "ä"
}

test "when two letters on one key meet, the newer move has it until they're apart" {
  tab = open_with_french_moves()
  move_under(tab, "German", "ö ;, ü [, ä '")
  tab.type("Letters you need", "Hungarian")
  expect type_freely(tab, "; then [ then ` then \\") == "öüáé"
  tab.type("Letters you need", "French")
  expect type_freely(tab, ";") == "é"
}

test "a move replaces the letter that has the key, but not one that's waiting to have it back" {
  tab = open_with_french_moves()
  move_under(tab, "German", "ö ;")
  move_under(tab, "Hungarian", "á ;")
  tab.type("Letters you need", "Hungarian")
  expect type_freely(tab, ";") == "á"
  tab.type("Letters you need", "German")
  expect type_freely(tab, ";") == ";"
  tab.type("Letters you need", "French")
  expect type_freely(tab, ";") == "é"
}

test "a move that was replaced in plain sight doesn't come back" {
  tab = open_tab("/")
  tab.click("Keys of their own")
  move_under(tab, "French", "é ;, è ;, è '")
  tab.type("Letters you need", "French")
  expect type_freely(tab, "` then '") == "éè"
}

test "a move is kept while its letter is left out, and waits behind a newer one when it's back" {
  tab = open_tab("/")
  tab.click("Held modifier")
  move_under(tab, "French", "é Q")
  tab.click("é")
  move_under(tab, "French", "è Q")
  tab.click("é")
  expect type_freely(tab, "AltGr + Q") == "è" and type_freely(tab, "AltGr + E") == "é"
  tab.click("è")
  expect type_freely(tab, "AltGr + Q") == "é"
}
