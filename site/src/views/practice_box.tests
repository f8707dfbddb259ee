import test_tabs { BrowserTab, css, open_tab }
import ../testing/student { press, typed }

with test_tabs

fn open_practice(method: Str, exercise: Str) -> BrowserTab {
  tab = open_tab("/")
  tab.click(method)
  tab.click("Practice")
  tab.click(exercise)
  tab
}

test "a dead key waits, marks a vowel, and gives its own sign before anything else" {
  tab = open_practice("Dead keys", "Type freely")
  tab.press("'")
  expect tab.texts(css(".waiting")) == ["'"]
  press(tab, "E then ' then T then ' then Space then E then ` then Shift + A")
  expect typed(tab) == "é't'eÀ"
  expect tab.count(css(".waiting")) == 0
}

test "two dead keys in a row give both signs, and mark nothing" {
  tab = open_practice("Dead keys", "Type freely")
  press(tab, "' then ' then E")
  expect typed(tab) == "''e"
  tab.click("Start over")
  press(tab, "' then Space then ' then E")
  expect typed(tab) == "'é"
}

// The German ^ is where a US keyboard has its backquote.
test "nothing waits after two of a keyboard's own dead keys" {
  tab = open_practice("Dead keys", "Type freely")
  tab.type("Your keyboard", "German (QWERTZ)")
  tab.press_in("Practice box", "`")
  expect tab.texts(css(".waiting")) == ["^"]
  tab.press("`")
  expect typed(tab) == "^^" and tab.count(css(".waiting")) == 0
  tab.press("a")
  expect typed(tab) == "^^a"
}

test "Alt works as AltGr, and the browser keeps its shortcuts" {
  tab = open_practice("Held modifier", "Type freely")
  for key in ["alt+e", "alt+shift+c", "ctrl+a", "meta+c", "ctrl+alt+a"] { tab.press(key) }
  expect typed(tab) == "éÇà"
}

test "keys go by their place, whatever layout the computer is set to" {
  tab = open_practice("Dead keys", "Type freely")
  tab.type("Your keyboard", "French (AZERTY)")
  tab.focus("Practice box")
  for key in ["q", "w", "2", "[", "e"] { tab.press(key) }
  expect typed(tab) == "azéê"
}

test "the coach names each sequence, and notices an accident" {
  tab = open_practice("Dead keys", "Copy the sample")
  expect tab.texts(css(".coach")) == ["To type C press Shift + C"]
  tab.press("shift+c")
  expect tab.texts(css(".coach")) == ["To type ' press ' then Space"]
  press(tab, "' then E")
  expect tab.texts(css(".mistyped")) == ["é"]
  expect tab.texts(css(".coach")) == ["That isn't in the sample. Press Backspace."]
  tab.press("backspace")
  press(tab, "' then Space then E")
  expect typed(tab) == "C'e"
  tab.click("Start over")
  expect typed(tab) == "" and tab.is_focused("Practice box")
}

test "copying skips the letters that are missing, and says so at the end" {
  tab = open_tab("/")
  tab.click("Edit the text")
  tab.type("Your own text", "añe")
  tab.click("Practice")
  tab.focus("Practice box")
  press(tab, "A then E")
  expect tab.texts(css(".coach"))
    == ["Well done! That's all of the sample that this keyboard can type."]
}

test "a waiting key is called off by Escape, by Backspace and by a change of layout" {
  tab = open_practice("Dead keys", "Type freely")
  press(tab, "A then '")
  for key in ["escape", "backspace"] {
    tab.press(key)
    press(tab, "E then '")
  }

  tab.click("Held modifier")
  tab.press_in("Practice box", "e")
  expect typed(tab) == "aeee"
}

test "each exercise keeps its text, until a new sample restarts the copying" {
  tab = open_practice("Dead keys", "Copy the sample")
  tab.press("shift+c")
  tab.click("Type freely")
  press(tab, "' then E")
  tab.click("Copy the sample")
  expect typed(tab) == "C"
  tab.type("Letters you need", "Polish")
  expect tab.texts(css(".typed, .mistyped")).join("") == ""
  tab.click("Type freely")
  tab.click("Copy my text")
  expect tab.copied() == "é"
}

test "what's written freely outlasts a reload" {
  tab = open_practice("Dead keys", "Type freely")
  press(tab, "' then E then T then ' then E")
  tab.reload()
  tab.click("Practice")
  tab.click("Type freely")
  expect typed(tab) == "été"
}

test "what's written freely can be brought back after Start over" {
  tab = open_practice("Dead keys", "Type freely")
  press(tab, "' then E then T then ' then E")
  tab.click("Start over")
  expect typed(tab) == ""
  tab.click("Undo")
  expect typed(tab) == "été"
}
