import test_tabs { BrowserTab, css, open_tab }
import unicode
import ../catalog/keyboards { Keyboard }
import ../catalog/languages { Language }
import ../methods/design { Method }
import ../rules/starting { describe, starting_keymap }
import ../testing/fixtures { chinese, russian }
import ../testing/student { open_panel, press, type_freely }

with test_tabs

fn cells(tab: BrowserTab, table: Str) -> List<Text> { tab.texts(css(".{table}-table tbody td")) }

test "the chart gives both cases of each letter, and each change" {
  tab = open_panel("Key chart", "UK (QWERTY)", "German", "Dead keys")
  expect cells(tab, "letter") == [
    "ä Shift + 2 then A", "Ä Shift + 2 then Shift + A",
    "ö Shift + 2 then O", "Ö Shift + 2 then Shift + O",
    "ü Shift + 2 then U", "Ü Shift + 2 then Shift + U",
    "ß / then S", "",
  ]
  expect cells(tab, "displaced") == ["/ /", "/ then Space", "\" Shift + 2", "Shift + 2 then Space"]
  expect tab.texts(css(".verdict")) == ["Following this chart types the text exactly."]
}

test "the chart also shows the letters that the keyboard has already" {
  tab = open_panel("Key chart", "German (QWERTZ)", "Danish", "Held modifier")
  expect cells(tab, "letter")[6..] == ["é ´ then E", "É ´ then Shift + E"]
  expect tab.is_visible("Nothing has moved.")
}

test "the chart pairs Turkish ı with I, and i with İ" {
  tab = open_panel("Key chart", "US (QWERTY)", "Turkish", "Held modifier")
  expect cells(tab, "letter")[4..8] == ["ı AltGr + I", "I Shift + I", "i I", "İ AltGr + Shift + I"]
  expect tab.texts(css(".live [data-key=i] .added")) == ["İ", "ı"]
}

test "the Letters table is in the order asked for, even where letters have no key" {
  tab = open_panel("Key chart", "Turkish (Q)", "German", "Held modifier")
  tab.paste("Other letters", russian)
  rows = cells(tab, "letter").chunks(2).map(row => row.map(cell => cell.cut(' ').0).join("/"))
  expect rows[..5] == ["ä/Ä", "ö/Ö", "ü/Ü", "ß/", "а/А"]
  expect rows[4..] == russian.char_list().map(small => "{small}/{unicode.upper_char(small)}")
  expect cells(tab, "letter")[(rows.size - 7) * 2..]
    == "щЩъЪыЫьЬэЭюЮяЯ".char_list().map(letter => "{letter} has no key")
  expect cells(tab, "letter").count(cell => cell.ends_with("has no key")) == 14
}

test "the chart lists the letters that the sample needs and it lacks" {
  tab = open_panel("Key chart", "US (QWERTY)", "German", "Compose key")
  for letter in ["ä", "ö", "ü", "ß"] { tab.click(letter) }
  expect tab.is_visible("No letters are chosen.")
  expect tab.texts(css(".verdict"))
    == ["Following this chart types all but these, which are missing: ü ä ö ß Ö"]
}

// What someone who knows a US keyboard would press.
fn by_habit(character: Char) -> Text {
  match character {
    ' ' => "Space"
    '\n' => "Enter"
    '?' => "Shift + /"
    '!' => "Shift + 1"
    ':' => "Shift + ;"
    '"' => "Shift + '"
    'A'..='Z' => "Shift + {character}"
    'a'..='z' => "{unicode.upper_char(character)}"
    else => "{character}"
  }
}

// Each character that's in either table, with the sequence that's printed for it.
fn read_ways(tab: BrowserTab) -> Map<Text, Text> {
  var ways = Map<Text, Text>()
  for cell in cells(tab, "letter") {
    if cell.cut(' ') is (letter, some(way)) { ways[letter] = way }
  }

  for row in cells(tab, "displaced").chunks(2) {
    if row.size == 2 { ways[row[0].cut(' ').0] = row[1] }
  }

  ways
}

test "a student who reads the chart off the page types the sample exactly" {
  set_time_limit(120s)
  tab = open_panel(
    "Key chart",
    "US (QWERTY)",
    "French",
    each("Held modifier", "Dead keys", "Compose key", "Keys of their own"),
  )
  ways = read_ways(tab)
  tab.click("Practice")
  tab.focus("Practice box")
  for character in Language.french.sample().chars {
    press(tab, ways.get("{character}") else by_habit(character))
  }

  expect tab.texts(css(".coach")) == ["Well done! That's the sample, exactly."]
  expect tab.texts(css(".typed")) == [Language.french.sample().replace("\n", " ")]
}

test "on any keyboard, with pasted letters and a moved key, the chart's tables type what they say" {
  set_time_limit(5m)
  keyboard = each(Keyboard.all)
  tab = open_panel("Key chart", keyboard.label, "Swedish", each(Method.all).label)
  tab.paste("Other letters", "Ő¿ж")

  // This key has a dead key on five of the keyboards.
  tab.click(css(".mover button:first-of-type"))
  tab.click(css(".live [data-key=bracket_left]"))
  expect tab.is_visible("Put them back")

  (ways, start) = (read_ways(tab), starting_keymap(keyboard))
  on_moved_key = start.bindings.filter(binding => binding.strokes[0].key == :bracket_left)
  text = Set.of(
    "åÅäÄöÖéÉőŐ¿жЖ'a\"o<".char_list()
      + on_moved_key.map(binding => binding.character)
      + ways.keys().join("").char_list()
  ).keys()

  sequences = text.map(character => {
    ways.get("{character}")
      else describe(start, start.way_to(character) else panic("the chart leaves out {character}"))
  })

  expect type_freely(tab, sequences.join(" then ")) == text_of(text)
}

test "whichever panel is open, the chart is all that's printed, with every row" {
  tab = open_tab("/")
  tab.type("Letters you need", "Czech")
  tab.click("Keys of their own")
  tab.click(each("Sample text", "Key chart", "Install"))
  tab.set_printing(true)
  expect tab.texts(css("h1, h2")) == ["Czech letters on your keyboard"]
  expect tab.texts(css("[data-key=backquote]")) == ["~ á `"]
  expect cells(tab, "letter").size == 15 * 2
  expect cells(tab, "displaced").size == 30 * 2
  expect tab.texts(css("button")) == []
}

// That's Czech's 15 letters, and the most that can be pasted, for a keyboard with 47 keys.
test "the longest chart is printed whole, and says which letters have no key" {
  others = chinese(60)
  tab = open_panel("Key chart", "US (QWERTY)", "Czech", "Keys of their own")
  tab.paste("Other letters", others)
  tab.set_printing(true)
  expect cells(tab, "letter").size == (15 + 60) * 2
  expect cells(tab, "displaced").size == (15 * 2 + 32) * 2
  expect cells(tab, "letter").filter(cell => cell.ends_with("has no key"))
    == others.char_list()[32..].map(other => "{other} has no key")
}
