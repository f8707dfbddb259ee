import test_tabs { css, open_tab }
import ../testing/fixtures { russian }

with test_tabs

test "each method shows an example, and the characters that it would disturb" {
  tab = open_tab("/")
  tab.type("Letters you need", "German")
  expect tab.texts(css(".method .example"))
    == ["AltGr + A → ä", "Shift + ' then A → ä", "` then A → ä", "` → ä"]
  expect tab.texts(css(".method .disturbs"))
    == ["Disturbs nothing", "Disturbs / \"", "Disturbs `", "Disturbs ` [ ] \\ ~ \{ |"]
}

// The German sample has nine umlauts, two ß and four quotation marks, one of them before an A.
test "each method counts its extra presses and accidents" {
  tab = open_tab("/")
  tab.type("Letters you need", "German")
  expect tab.texts(css(".method .figures")) == [
    "11 extra presses · 0 accidents",
    "24 extra presses · 1 accident",
    "11 extra presses · 0 accidents",
    "0 extra presses · 0 accidents",
  ]
}

test "choosing a method redraws the keyboard" {
  tab = open_tab("/")
  tab.type("Your keyboard", "German (QWERTZ)")
  tab.type("Letters you need", "Polish")
  tab.click("Held modifier")
  expect tab.is_checked("Held modifier") and not tab.is_checked("Dead keys")
  expect tab.texts(css("main [data-key=e] .alt-gr-corner")) == ["ę"]
  expect tab.texts(css("main [data-key=w] .displaced")) == ["€"]
  expect tab.count(css("main .key.disturbed")) == 1
  expect tab.count(css("main .key.waits")) == 0
}

test "a keyboard that has every letter already is left alone" {
  tab = open_tab("/")
  tab.type("Your keyboard", "Swedish and Finnish")
  tab.type("Letters you need", "Swedish")
  expect tab.count(css(".method .example")) == 0
  expect tab.count(css(".method .disturbs", text: "Disturbs nothing")) == 4
}

// Czech has 15 letters, and each takes both of a key's characters.
test "a long list of disturbed characters is cut short, with a count of the rest" {
  tab = open_tab("/")
  tab.type("Letters you need", "Czech")
  expect tab.texts(css("[data-method=own_keys] .disturbs"))
    == ["Disturbs ` 2 3 4 5 6 7 8 and 22 more"]
}

test "a method that looks cheap because it leaves letters out says so before it's chosen" {
  tab = open_tab("/")
  tab.type("Your keyboard", "Turkish (Q)")
  tab.type("Letters you need", "Turkish")
  tab.paste("Other letters", russian)
  tab.click("Edit the text")
  tab.type("Your own text", "эя")
  expect tab.texts(css(".method .figures"))[..2] == [
    "0 extra presses · 0 accidents · no room for 14 characters",
    "4 extra presses · 0 accidents",
  ]
}

test "each method's figures count the characters that its chart has no key for" {
  tab = open_tab("/")
  tab.type("Your keyboard", each("US (QWERTY)", "French (AZERTY)", "Turkish (Q)"))
  tab.paste("Other letters", russian + "αβγδεζηθικλμνξοπρστυφχψω")
  tab.click("Key chart")
  figures = tab.texts(css(".method .figures"))
  for i, method in tab.texts(css(".method strong")) {
    tab.click(method)
    count = tab.count(css(".letter-table .harm", text: "has no key"))
    (_, warning) = figures[i].cut_text(" · no room for ")
    expect warning == if count == 0 { none } else { count.with_noun("character", "characters") }
  }
}
