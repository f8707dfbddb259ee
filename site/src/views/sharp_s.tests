// German's ß, whose capital ẞ comes only where it's asked for.
import test_tabs { css }
import ../install/files { System }
import ../testing/downloads { download, expect_everywhere }
import ../testing/student { charted, open_panel }

with test_tabs

test "ẞ is the capital of ß by every method, on the chart, in the practice box and in both files" {
  (method, small, capital) = each(
    ("Held modifier", "AltGr + S", "AltGr + Shift + S"),
    ("Dead keys", "/ then S", "/ then Shift + S"),
    ("Keys of their own", "]", "Shift + ]"),
    ("Compose key", "` then S", "` then Shift + S"),
  )

  tab = open_panel("Install", "US (QWERTY)", "German", method)
  expect charted(tab)[6..] == ["ß {small}"]
  tab.click("Install")
  for system in System.all {
    expect not download(tab, system).types(capital).contains("ẞ")
  }

  tab.paste("Other letters", "ẞ")
  expect charted(tab)[6..] == ["ß {small}", "ẞ {capital}"]
  expect tab.count(css(".panel .letter-table tbody tr")) == 4
  expect_everywhere(tab, System.all, "{small} then {capital}", "ßẞ")
}

test "a missing ẞ is added as the capital of ß" {
  tab = open_panel("Sample text", "US (QWERTY)", "German", "Compose key")
  tab.click("Edit the text")
  tab.type("Your own text", "STRAẞE")
  expect tab.texts(css(".missing-letters b")) == ["ẞ"]
  tab.click("Add them")
  expect tab.count(css(".missing-letters")) == 0
  expect_everywhere(tab, System.all, "` then Shift + S", "ẞ")
}

test "ẞ brings ß with it to a language that has neither" {
  tab = open_panel("Install", "US (QWERTY)", "Italian", "Held modifier")
  tab.paste("Other letters", "ẞ")
  expect_everywhere(tab, System.all, "AltGr + S then AltGr + Shift + S", "ßẞ")
}

test "ß and ẞ are drawn, moved and left out as one letter" {
  tab = open_panel("Install", "US (QWERTY)", "German", "Held modifier")
  tab.paste("Other letters", "ẞ€")
  expect tab.attribute("ß", "aria-pressed") == "true"
  expect tab.texts(css(".live [data-key=s]")) == ["S ß"]
  tab.click("Move ß")
  tab.press("q")
  expect_everywhere(tab, System.all, "AltGr + Q then AltGr + Shift + Q", "ßẞ")

  tab.click("ß")
  expect tab.value("Other letters") == "€" and charted(tab)[6..] == ["€ AltGr + E"]
  tab.click("Undo")
  expect charted(tab)[6..8] == ["ß AltGr + Q", "ẞ AltGr + Shift + Q"]
}
