import test_tabs { BrowserTab, css, open_tab }

with test_tabs

fn open_practice(method: Str, exercise: Str) -> BrowserTab {
  tab = open_tab("/")
  tab.click(method)
  tab.click("Practice")
  tab.click(exercise)
  tab
}

fn press_all(tab: BrowserTab, keys: Str) {
  for key in keys.words() { tab.press(key) }
}

fn typed(tab: BrowserTab) -> Text { tab.texts(css(".typed")).join("") }

test "a dead key waits, marks a vowel, and gives its own sign before anything else" {
  tab = open_practice("Dead keys", "Type freely")
  tab.press("'")
  expect tab.texts(css(".waiting")) == ["'"]
  press_all(tab, "e ' t ' space e ` shift+a")
  expect typed(tab) == "é't'eÀ"
  expect tab.count(css(".waiting")) == 0
}

test "two dead keys in a row give both signs, and mark nothing" {
  tab = open_practice("Dead keys", "Type freely")
  press_all(tab, "' ' e")
  expect typed(tab) == "''e"
  tab.click("Start over")
  press_all(tab, "' space ' e")
  expect typed(tab) == "'é"
}

// The German ^ is where a US keyboard has its backquote.
test "nothing waits after two of a keyboard's own dead keys" {
  tab = open_practice("Dead keys", "Type freely")
  tab.type("Your keyboard", "German (QWERTZ)")
  tab.press_in("Practice box", "`")
  expect tab.texts(css(".waiting")) == ["^"]
  tab.press("`")
  expect typed(tab) == "^^" and tab.count(css(".waiting")) == 0
  tab.press("a")
  expect typed(tab) == "^^a"
}

test "Alt works as AltGr, and the browser keeps its shortcuts" {
  tab = open_practice("Held modifier", "Type freely")
  press_all(tab, "alt+e alt+shift+c ctrl+a meta+c ctrl+alt+a")
  expect typed(tab) == "éÇà"
}

test "keys go by their place, whatever layout the computer is set to" {
  tab = open_practice("Dead keys", "Type freely")
  tab.type("Your keyboard", "French (AZERTY)")
  tab.focus("Practice box")
  press_all(tab, "q w 2 [ e")
  expect typed(tab) == "azéê"
}

test "the coach names each sequence, and notices an accident" {
  tab = open_practice("Dead keys", "Copy the sample")
  expect tab.texts(css(".coach")) == ["To type C press Shift + C"]
  tab.press("shift+c")
  expect tab.texts(css(".coach")) == ["To type ' press ' then Space"]
  press_all(tab, "' e")
  expect tab.texts(css(".mistyped")) == ["é"]
  expect tab.texts(css(".coach")) == ["That isn't in the sample. Press Backspace."]
  press_all(tab, "backspace ' space e")
  expect typed(tab) == "C'e"
  tab.click("Start over")
  expect typed(tab) == "" and tab.is_focused("Practice box")
}

test "copying skips the letters that are missing, and says so at the end" {
  tab = open_tab("/")
  tab.click("Edit the text")
  tab.type("Your own text", "añe")
  tab.click("Practice")
  tab.focus("Practice box")
  press_all(tab, "a e")
  expect tab.texts(css(".coach"))
    == ["Well done! That's all of the sample that this keyboard can type."]
}

test "a waiting key is called off by Escape, by Backspace and by a change of layout" {
  tab = open_practice("Dead keys", "Type freely")
  press_all(tab, "a ' escape e ' backspace e '")
  tab.click("Held modifier")
  tab.press_in("Practice box", "e")
  expect typed(tab) == "aeee"
}

test "each exercise keeps its text, until a new sample restarts the copying" {
  tab = open_practice("Dead keys", "Copy the sample")
  tab.press("shift+c")
  tab.click("Type freely")
  press_all(tab, "' e")
  tab.click("Copy the sample")
  expect typed(tab) == "C"
  tab.type("Letters you need", "Polish")
  expect tab.texts(css(".typed, .mistyped")).join("") == ""
  tab.click("Type freely")
  tab.click("Copy my text")
  expect tab.copied() == "é"
}

test "what's written freely outlasts a reload" {
  tab = open_practice("Dead keys", "Type freely")
  press_all(tab, "' e t ' e")
  tab.reload()
  tab.click("Practice")
  tab.click("Type freely")
  expect typed(tab) == "été"
}

test "what's written freely can be brought back after Start over" {
  tab = open_practice("Dead keys", "Type freely")
  press_all(tab, "' e t ' e")
  tab.click("Start over")
  expect typed(tab) == ""
  tab.click("Undo")
  expect typed(tab) == "été"
}
