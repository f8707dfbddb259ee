// German's ß, whose capital ẞ comes only where it's asked for.
import test_tabs { css, open_tab }
import ../install/files { System }
import ../testing/downloads { download, expect_everywhere }
import ../testing/fixtures { chinese }
import ../testing/student { charted, open_panel }

with test_tabs

test "ẞ is the capital of ß by every method, on the chart, in the practice box and in both files" {
  (method, small, capital) = each(
    ("Held modifier", "AltGr + S", "AltGr + Shift + S"),
    ("Dead keys", "/ then S", "/ then Shift + S"),
    ("Keys of their own", "]", "Shift + ]"),
    ("Compose key", "` then S", "` then Shift + S"),
  )

  tab = open_panel("Install", "US (QWERTY)", "German", method)
  expect charted(tab)[6..] == ["ß {small}"]
  tab.click("Install")
  for system in System.all {
    expect not download(tab, system).types(capital).contains("ẞ")
  }

  tab.paste("Other letters", "ẞ")
  expect charted(tab)[6..] == ["ß {small}", "ẞ {capital}"]
  expect tab.count(css(".panel .letter-table tbody tr")) == 4
  expect_everywhere(tab, System.all, "{small} then {capital}", "ßẞ")
}

test "a missing ẞ is added as the capital of ß" {
  tab = open_panel("Sample text", "US (QWERTY)", "German", "Compose key")
  tab.click("Edit the text")
  tab.type("Your own text", "STRAẞE")
  expect tab.texts(css(".missing-letters b")) == ["ẞ"]
  tab.click("Add them")
  expect tab.count(css(".missing-letters")) == 0
  expect_everywhere(tab, System.all, "` then Shift + S", "ẞ")
}

test "ẞ brings ß with it to a language that has neither" {
  tab = open_panel("Install", "US (QWERTY)", "Italian", "Held modifier")
  tab.paste("Other letters", "ẞ")
  expect_everywhere(tab, System.all, "AltGr + S then AltGr + Shift + S", "ßẞ")
}

test "ß and ẞ are drawn, moved and left out as one letter" {
  tab = open_panel("Install", "US (QWERTY)", "German", "Held modifier")
  tab.paste("Other letters", "ẞ€")
  expect tab.attribute("ß", "aria-pressed") == "true"
  expect tab.texts(css(".live [data-key=s]")) == ["S ß"]
  tab.click("Move ß")
  tab.press("q")
  expect_everywhere(tab, System.all, "AltGr + Q then AltGr + Shift + Q", "ßẞ")

  tab.click("ß")
  expect tab.value("Other letters") == "€" and charted(tab)[6..] == ["€ AltGr + E"]
  tab.click("Undo")
  expect charted(tab)[6..8] == ["ß AltGr + Q", "ẞ AltGr + Shift + Q"]
}

test "a keyboard's own ß is offered once it lacks the capital that's asked for" {
  tab = open_tab("/")
  tab.type("Your keyboard", "German (QWERTZ)")
  tab.type("Letters you need", "German")
  expect tab.texts(css("button.letter")) == []
  tab.paste("Other letters", "ẞ")
  expect tab.texts(css("button.letter[aria-pressed=true]")) == ["ß"]
}

test "a ẞ that's past the limit on other letters is named, and leaves ß with no capital" {
  tab = open_panel("Key chart", "US (QWERTY)", "German", "Dead keys")
  tab.paste("Other letters", chinese(60) + "ẞ")
  expect tab.texts(css(".over-limit"))
    == ["There can be 60 other letters, so ẞ and any after it are left out."]
  expect charted(tab).filter(cell => cell.contains("ß") or cell.contains("ẞ")) == ["ß / then S"]
}

test "a missing ß and ẞ are added as one letter, and a missing tab stays missing" {
  tab = open_tab("/")
  tab.click("Edit the text")
  tab.type("Your own text", "")
  tab.paste("Your own text", "ñ\tẞß")
  tab.click("Key chart")
  expect tab.texts(css(".verdict"))
    == ["Following this chart types all but these, which are missing: ñ U+0009 ẞ ß"]

  tab.click("Sample text")
  tab.click("Add them")
  expect tab.value("Other letters") == "ñẞ"
  expect tab.texts(css(".missing-letters b")) == ["U+0009"] and not tab.is_visible("Add them")
}
