import test_tabs { BrowserTab, css, open_tab }
import ../catalog/languages { Language }

with test_tabs

fn open_chart(keyboard: Str, language: Str, method: Str) -> BrowserTab {
  tab = open_tab("/")
  tab.type("Your keyboard", keyboard)
  tab.type("Letters you need", language)
  tab.click(method)
  tab.click("Key chart")
  tab
}

fn cells(tab: BrowserTab, table: Str) -> List<Text> { tab.texts(css(".{table}-table tbody td")) }

test "the chart gives both cases of each letter, and each change" {
  tab = open_chart("UK (QWERTY)", "German", "Dead keys")
  expect cells(tab, "letter") == [
    "ä Shift + 2 then A", "Ä Shift + 2 then Shift + A",
    "ö Shift + 2 then O", "Ö Shift + 2 then Shift + O",
    "ü Shift + 2 then U", "Ü Shift + 2 then Shift + U",
    "ß / then S", "",
  ]
  expect cells(tab, "move") == ["/ /", "/ then Space", "\" Shift + 2", "Shift + 2 then Space"]
  expect tab.texts(css(".verdict")) == ["Following this chart types the text exactly."]
}

test "the chart also shows the letters that the keyboard has already" {
  tab = open_chart("German (QWERTZ)", "Danish", "Held modifier")
  expect cells(tab, "letter")[6..] == ["é ´ then E", "É ´ then Shift + E"]
  expect tab.is_visible("Nothing has moved.")
}

test "the chart lists the letters that the sample needs and it lacks" {
  tab = open_chart("US (QWERTY)", "German", "Compose key")
  for letter in ["ä", "ö", "ü", "ß"] { tab.click(letter) }
  expect tab.is_visible("No letters are chosen.")
  expect tab.texts(css(".verdict"))
    == ["Following this chart types all but these, which are missing: ü ä ö ß Ö"]
}

// Presses a sequence as the chart words it, on a US keyboard.
fn press_as_written(tab: BrowserTab, sequence: Str) {
  for stroke in sequence.split_text(" then ") {
    tab.press(stroke.replace("AltGr", "alt").replace(" + ", "+").lower_ascii())
  }
}

// What someone who knows a US keyboard would press.
fn by_habit(character: Char) -> Text {
  match character {
    ' ' => "Space"
    '\n' => "Enter"
    '?' => "Shift + /"
    '!' => "Shift + 1"
    ':' => "Shift + ;"
    '"' => "Shift + '"
    'A'..='Z' => "Shift + {character}"
    else => "{character}"
  }
}

test "a student who reads the chart off the page types the sample exactly" {
  set_time_limit(120s)
  tab = open_chart(
    "US (QWERTY)",
    "French",
    each("Held modifier", "Dead keys", "Compose key", "Keys of their own"),
  )
  var ways = Map<Text, Text>()
  for cell in cells(tab, "letter") {
    if cell.cut(' ') is (letter, some(way)) { ways[letter] = way }
  }

  for row in cells(tab, "move").chunks(2) {
    if row.size == 2 { ways[row[0].cut(' ').0] = row[1] }
  }

  tab.click("Practice")
  tab.focus("Practice box")
  for character in Language.french.sample().chars {
    press_as_written(tab, ways.get("{character}") else by_habit(character))
  }

  expect tab.texts(css(".coach")) == ["Well done! That's the sample, exactly."]
  expect tab.texts(css(".typed")) == [Language.french.sample().replace("\n", " ")]
}

test "whichever panel is open, the chart is all that's printed, with every row" {
  tab = open_tab("/")
  tab.type("Letters you need", "Czech")
  tab.click("Keys of their own")
  tab.click(each("Sample text", "Key chart"))
  tab.set_printing(true)
  expect tab.texts(css("h1, h2")) == ["Czech letters on your keyboard"]
  expect tab.texts(css("[data-key=backquote]")) == ["~ á `"]
  expect cells(tab, "letter").size == 15 * 2
  expect cells(tab, "move").size == 30 * 2
  expect tab.texts(css("button")) == []
}
