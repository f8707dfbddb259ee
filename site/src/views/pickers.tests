import test_tabs { BrowserTab, css, open_tab }
import unicode
import ../testing/fixtures { russian }
import ../testing/student { open_panel }

with test_tabs

test "leaving out a letter frees its dead key, and the sample then lacks it" {
  tab = open_tab("/")
  tab.click("ë")
  tab.click("ï")
  expect tab.attribute("ë", "aria-pressed") == "false"
  expect tab.texts(css("[data-method=dead_keys] .disturbs")) == ["Disturbs ` ' / ^"]
  expect tab.texts(css(".missing-letters b")) == ["ë ï"]
  tab.click("ë")
  expect tab.texts(css(".missing-letters b")) == ["ï"]
}

test "the letters that a keyboard has in both cases aren't offered" {
  tab = open_tab("/")
  tab.type("Your keyboard", "German (QWERTZ)")
  tab.type("Letters you need", "Spanish")
  expect tab.texts(css(".letter.known")) == ["á", "é", "í", "ó", "ú", "ü"]
  expect tab.texts(css("button.letter")) == ["ñ", "¿", "¡"]
}

test "other letters can be pasted in, in either case" {
  tab = open_tab("/")
  tab.paste("Other letters", "Ñ, ß")
  expect tab.texts(css("main [data-key=n] .endings")) == ["ñ"]
  expect tab.texts(css("main [data-key=s] .endings")) == ["ß"]
}

test "a letter that was also pasted in can still be left out" {
  tab = open_tab("/")
  tab.paste("Other letters", "Ëñ")
  tab.click("ë")
  expect tab.value("Other letters") == "ñ"
  expect tab.texts(css(".missing-letters b")) == ["ë"]
}

test "missing letters are added at one click, but an invisible one can't be" {
  tab = open_tab("/")
  tab.click("ë")
  tab.click("Edit the text")
  tab.paste("Your own text", " Ñ’\u{a0}")
  tab.click("Add them")
  expect tab.attribute("ë", "aria-pressed") == "true"
  expect tab.value("Other letters") == "ñ’"
  expect tab.texts(css(".missing-letters b")) == ["U+00A0"]
  expect not tab.is_visible("Add them")
}

// A US keyboard has 47 keys, and this asks for 48 letters.
test "a letter that a method has no room for is named" {
  tab = open_tab("/")
  tab.paste("Other letters", russian)
  expect tab.count(css(".unplaced")) == 0
  tab.click("Held modifier")
  expect tab.texts(css(".unplaced")) == ["This method has no room for я Я"]
}

test "an alphabet that's pasted with both cases and spaces keeps its last letters" {
  tab = open_tab("/")
  pairs = russian.char_list().map(small => "{unicode.upper_char(small)}{small}")
  tab.paste("Other letters", pairs.join(" "))
  tab.click("Key chart")
  expect tab.texts(css(".letter-table .glyph")).last() == "Я"
}

test "the page says where the limit on other letters falls" {
  tab = open_tab("/")
  tab.paste("Other letters", "{russian} αβγδεζηθικλμνξοπρσςτυφχψω άέ")
  expect tab.count(css(".over-limit")) == 0
  tab.paste("Other letters", "ήί")
  expect tab.texts(css(".over-limit"))
    == ["There can be 60 other letters, so ή and any after it are left out."]
}

test "a visible sign such as ² is listed as itself, and can be added" {
  tab = open_tab("/")
  tab.click("Edit the text")
  tab.type("Your own text", "3½ m²")
  expect tab.texts(css(".missing-letters b")) == ["½ ²"]
  tab.click("Add them")
  expect tab.count(css(".missing-letters")) == 0
}

// Yoruba's ẹ́ has no character of its own, so its acute stays a separate mark.
test "a pasted mark that can't have a key is named" {
  tab = open_tab("/")
  tab.paste("Other letters", "e\u{301} ñ\u{a0}")
  expect tab.count(css(".refused")) == 0
  tab.paste("Other letters", "ẹ\u{301}")
  expect tab.texts(css(".refused"))
    == ["A separate mark or an invisible character can't have a key: U+0301"]
}

fn open_french_with(others: Str) -> BrowserTab {
  tab = open_tab("/")
  tab.type("Letters you need", "German")
  tab.paste("Other letters", others)
  tab.type("Letters you need", "French")
  tab
}

test "leaving out a pasted letter says so, and its Undo changes nothing but the letters" {
  tab = open_french_with("é€")
  tab.click("é")
  expect tab.attribute("é", "aria-pressed") == "false" and tab.value("Other letters") == "€"
  expect tab.is_visible("Leaving out é also took it from your other letters.")

  tab.click("Compose key")
  tab.click("Undo")
  expect tab.attribute("é", "aria-pressed") == "true" and tab.value("Other letters") == "é€"
  expect tab.is_checked("Compose key")

  tab.click("è")
  expect tab.attribute("è", "aria-pressed") == "false" and tab.count(css(".toast")) == 0
}

test "a pasted letter can still be had back once it has been clicked twice" {
  tab = open_french_with("é€")
  tab.click("é")
  tab.click("é")
  tab.click("Undo")
  tab.type("Letters you need", "German")
  expect tab.value("Other letters") == "é€"
}

test "letters that were pasted since, even in another tab, aren't lost to that Undo" {
  tab = open_french_with("é€")
  tab.click("é")
  other = if each(false, true) { open_tab("/") } else { tab }
  other.type("Other letters", "€ñ")
  tab.click("Undo")
  expect tab.value("Other letters") == "é€"
  tab.click("Undo")
  expect tab.value("Other letters") == "€ñ" and tab.attribute("é", "aria-pressed") == "false"
}

test "leaving out Turkish ı takes a pasted İ with it, and Undo brings back both of its rows" {
  tab = open_panel("Key chart", "US (QWERTY)", "Turkish", "Dead keys")
  tab.paste("Other letters", "İ€")
  tab.click("ı")
  expect tab.is_visible("Leaving out ı also took it from your other letters.")
  expect tab.value("Other letters") == "€"
  expect tab.texts(css(".letter-table .glyph")).join(" ") == "ç Ç ğ Ğ ö Ö ş Ş ü Ü €"

  tab.click("Undo")
  expect tab.value("Other letters") == "İ€"
  expect tab.texts(css(".letter-table .glyph")).join(" ") == "ç Ç ğ Ğ ı I i İ ö Ö ş Ş ü Ü €"
}

test "that Undo leaves a language or a sample that was chosen since, and doesn't claim to replace it" {
  tab = open_french_with("é€")
  tab.click("é")
  tab.type("Letters you need", "Polish")
  tab.click("Edit the text")
  tab.type("Your own text", "Łódź")
  tab.click("Undo")
  expect tab.value("Other letters") == "é€" and tab.count(css(".toast")) == 0
  expect tab.value("Letters you need") == "polish" and tab.value("Your own text") == "Łódź"
}
