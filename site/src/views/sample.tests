import random
import test_tabs { BrowserTab, becomes_true, css, open_tab }
import ../state/choices { Choices }

with test_tabs

fn open_with_text(text: Str) -> BrowserTab {
  tab = open_tab("/")
  tab.click("Edit the text")
  tab.type("Your own text", "")
  tab.paste("Your own text", text)
  tab
}

test "the French sample shows an apostrophe swallowing a vowel, and spoiling an accent" {
  tab = open_tab("/")
  expect tab.texts(css(".total")) == ["39 extra presses"]
  expect tab.texts(css(".accidents h3")) == ["3 accidents"]
  expect tab.texts(css(".accidents li")) == ["C'est → Cést", "l'été → l''eté", "\"Ici → Ïci"]
}

test "each costly character is marked with its extra presses, and they add up" {
  tab = open_with_text("Où? C'est Noël")
  expect tab.texts(css(".specimen")) == ["Où? C'est Noël"]
  expect tab.texts(css(".costly")) == ["ù", "'", "ë"]
  expect tab.attribute(css(".costly", text: "ë"), "data-extra") == "+2"
  expect tab.attribute(css(".costly", text: "ë"), "data-tip") == "Shift + ' then E"
  expect tab.texts(css(".totals")) == ["4 extra presses for 14 characters"]
  expect tab.texts(css(".word.accident")) == ["C'est"]

  tab.click("Held modifier")
  expect tab.texts(css(".totals")) == ["2 extra presses for 14 characters"]
  expect tab.is_visible("No accidents")
}

test "€ is an accident once a letter takes AltGr + E, though AltGr + 5 still types it" {
  tab = open_with_text("Kawa 5€")
  tab.type("Your keyboard", "Spanish")
  tab.type("Letters you need", "Polish")
  tab.click("Held modifier")
  expect tab.texts(css(".total")) == ["0 extra presses"]
  expect tab.texts(css(".accidents li")) == ["5€ → 5ę"]
  expect tab.texts(css("[data-method=held] .figures")) == ["0 extra presses · 1 accident"]

  tab.type("Letters you need", "French")
  expect tab.texts(css("[data-method=held] .disturbs")) == ["Disturbs nothing"]
  expect tab.is_visible("No accidents")
}

test "letters that can't be typed are listed, once each" {
  tab = open_with_text("Señor Ñu, señora\u{a0}é")
  expect tab.texts(css(".missing-letters b")) == ["ñ Ñ U+00A0"]
  expect tab.count(css(".specimen .missing")) == 4
  tab.type("Your keyboard", "Spanish")
  expect tab.texts(css(".missing-letters b")) == ["U+00A0"]
}

test "an accent that was pasted as a separate mark is read as part of its letter" {
  tab = open_with_text("e\u{301}")
  expect tab.texts(css(".totals")) == ["1 extra press for 1 character"]
}

test "the student's text outlasts a change of language, until they ask for the sample" {
  tab = open_with_text("Hola")
  tab.type("Letters you need", "Māori")
  expect tab.texts(css(".specimen")) == ["Hola"]
  tab.click("Use the Māori sample")
  expect tab.value("Your own text").starts_with("Tēnā koutou!")
  tab.click("Undo")
  expect tab.value("Your own text") == "Hola"
}

test "a text that Undo writes over can be brought back too" {
  tab = open_with_text("Hola")
  tab.click("Use the French sample")
  tab.type("Your own text", "Ciao")
  tab.click("Undo")
  expect tab.value("Your own text") == "Hola"
  tab.click("Undo")
  expect tab.value("Your own text") == "Ciao"
}

test "an empty sample says so" {
  tab = open_with_text("x")
  tab.type("Your own text", "")
  expect tab.has_text(css("main"), "The sample is empty.")
  expect tab.texts(css(".totals")) == ["0 extra presses for 0 characters"]
}

test "an accident's arrow points at what comes out, in a right-to-left alphabet too" {
  set_time_limit(120s)
  tab = open_with_text("אב`")
  tab.paste("Other letters", "אב")
  for letter in tab.texts(css("button.letter")) { tab.click(letter) }
  tab.click("Keys of their own")
  expect tab.texts(css(".accidents li")) == ["אב` → אבא"]
  expect tab.bounding_box(css(".accidents li .muted")).x < tab.bounding_box(css(".accidents b")).x
}

// The texts of what matches, in the order that they stand on a sample of one line.
fn left_to_right(tab: BrowserTab, selector: Str) -> Text {
  (texts, boxes) = (tab.texts(css(selector)), tab.bounding_boxes(css(selector)))
  List
    .filled_by(texts.size, i => (boxes[i].x, texts[i]))
    .sorted_by(((x, _)) => x)
    .map(((_, text)) => text)
    .join("")
}

fn expect_labels_in_place(tab: BrowserTab) {
  (characters, labels) = (tab.bounding_boxes(css(".costly")), tab.bounding_boxes(css(".extra")))
  expect labels.size == characters.size
  for i, label in labels {
    character = characters[i]
    expect (label.x + label.width / 2.0 - character.x - character.width / 2.0).abs() < 1.0
    expect 0.0 <= character.y - label.y - label.height < 2.0
  }
}

test "each label is over its own character, under a tooltip and after a resize too" {
  set_time_limit(120s)
  tab = open_with_text("Où? C'est l'hiver, et c'est bientôt Noël")
  expect tab.count(css(".extra[data-label='+1']")) == 4
  expect tab.count(css(".extra[data-label='+2']")) == 2
  expect_labels_in_place(tab)
  tab.hover(css(".costly", text: "ë"))
  expect becomes_true(2s, () => tab.is_visible("Shift + ' then E"))
  expect_labels_in_place(tab)
  tab.resize(320, 640)
  expect_labels_in_place(tab)
}

test "a marked number after a Hebrew word reads from left to right" {
  set_time_limit(120s)
  tab = open_with_text("שלום 2027")
  tab.click("Keys of their own")
  tab.click("Add them")
  expect left_to_right(tab, ".costly[data-extra='+1']") == "2027"
  expect_labels_in_place(tab)
  word = tab.bounding_box(css(".word:first-child"))
  expect tab.bounding_boxes(css(".costly")).all(digit => digit.x < word.x)
}

test "so does a marked Arabic number" {
  set_time_limit(120s)
  tab = open_with_text("مرحبا بكم ٢٠٢٧")
  tab.click("Add them")
  expect left_to_right(tab, ".costly") == "٢٠٢٧" + "مكب" + "ابحرم"
}

// Each kind of character that the direction of text turns on, none of which a US keyboard has:
// letters of three directions, two kinds of digit, the signs that join numbers, and brackets.
const directed_letters = "אבمبж"
const directed_digits = "٢٧۳۴"
const directed_signs = "€−،¿⟨⟩"

// For each line, its characters' places in the text, from left to right.
fn drawn_order(tab: BrowserTab, lines: [Text]) -> List<List<Int>> {
  boxes = tab.bounding_boxes(css(".specimen :is(.costly, .missing)"))
  var orders = List<List<Int>>(), done = 0
  for line in lines {
    count = line.char_list().count(character => character != ' ')
    orders.push(List.filled_by(count, i => done + i).sorted_by(at => boxes[at].x))
    done += count
  }

  expect done == boxes.size
  orders
}

// A test can only measure an element. So the text to compare with is one that can't be typed at
// all, where each character has a color and nothing else.
test "whichever characters are marked, the longest sample keeps the order that it has without" {
  set_time_limit(120s)
  pool = "{directed_letters}{directed_digits}{directed_digits}{directed_signs}  ".char_list()
  var draws = random.new(1), lines = List<Text>()
  for _ in 0..200 {
    var line = ""
    for _ in 0..9 { line.push_char(pool[draws.below(pool.size)]) }
    lines.push(line)
  }

  tab = open_tab("/#choices={Choices { own_sample: lines.join("\n") }.code()}")
  expect tab.count(css(".costly")) == 0
  unmarked = drawn_order(tab, lines)
  for asked in [directed_digits, directed_signs, directed_letters] {
    tab.paste("Other letters", asked)
    expect tab.count(css(".costly")) > 0
    expect drawn_order(tab, lines) == unmarked
    expect_labels_in_place(tab)
  }
}
