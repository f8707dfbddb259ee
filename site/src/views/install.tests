import test_tabs { BrowserTab, TestFile, css, open_tab }
import ../catalog/keyboards { Keyboard }
import ../install/mac_reader { MacFile, MacPress, code_on_mac }
import ../install/windows_reader { WindowsFile, WindowsPress, code_on_windows }
import ../testing/fixtures { crowd_of, russian }
import ../testing/sequences { read_strokes }
import ../testing/student { charted, copied_address, keyboard_in, open_panel, type_freely }

with test_tabs

pub fn download(tab: BrowserTab, system: System) -> TestFile {
  before = tab.downloads().size
  tab.click(system.label)
  tab.click("Download for {system.label}")
  expect tab.downloads().size == before + 1
  tab.downloads()[before]
}

fn refusal(tab: BrowserTab) -> List<Text> {
  expect tab.count(css(".refusal")) + tab.count(css(".download")) == 1
  tab.texts(css(".refusal p"))
}

test "Install comes after Key chart, begins with Windows, and names its files" {
  tab = open_tab("/")
  expect tab.texts(css("[role=tab]")) == ["Sample text", "Practice", "Key chart", "Install"]
  tab.click("Install")
  expect tab.texts(css(".segmented [aria-pressed=true]")) == ["Windows"]
  expect tab.texts(css(".layout-name")) == ["French on US (QWERTY), dead keys"]
  expect download(tab, :windows).name == "french-on-us-dead-keys.klc"
  expect download(tab, :mac).name == "french-on-us-dead-keys.keylayout"
  expect tab.texts(css(".notice")) == [
    "Either Option key is AltGr. The drawn keys replace Apple's own, including its Option signs.",
  ]
}

test "Windows warns of the right Alt key only if it's needed and was plain Alt" {
  expect open_panel("Install", "US (Dvorak)", "French", "Keys of their own").texts(css(".notice"))
    == ["With this layout, the right Alt key becomes AltGr. Use the left one for Alt shortcuts."]
  expect open_panel("Install", "US (Dvorak)", "French", "Dead keys").texts(css(".notice")) == []
  expect open_panel("Install", "UK (QWERTY)", "French", "Held modifier").texts(css(".notice")) == []
}

test "a refusal gives each of its reasons, and suggests no method that would fail too" {
  tab = open_panel("Install", "German (QWERTZ)", "German", "Compose key")
  tab.paste("Other letters", "µ😀")
  expect refusal(tab) == [
    "These take three strokes, and a Windows layout allows only two: 😀 (U+1F600) Choose another method.",
    "These are above U+FFFF in Unicode, which is too high for a Windows layout: 😀 (U+1F600) Take them out of your other letters.",
    "These end with a stroke that has no character of its own, which Windows can't follow after a dead key: Μ Take those letters out, or choose another method.",
  ]

  tab.type("Other letters", "µ")
  tab.click("Dead keys")
  expect refusal(tab) == [
    "These end with a stroke that has no character of its own, which Windows can't follow after a dead key: Μ Take those letters out, or choose another method.",
    "Another method would work: held modifier, or keys of their own.",
  ]
  tab.click("Held modifier")
  expect refusal(tab) == []
}

test "a method that has no room for the letters in the way isn't suggested" {
  tab = open_panel("Install", "Turkish (Q)", "German", "Compose key")
  tab.paste("Other letters", russian)
  expect refusal(tab).last() == "Another method would work: dead keys, or keys of their own."
}

test "the pick is kept in the browser, and no link or lesson carries it or changes it" {
  tutor = open_panel("Install", "Italian", "German", "Held modifier")
  address = copied_address(tutor)
  tutor.click("Mac")
  expect copied_address(tutor) == address

  student = open_tab("/", browser: "student")
  student.click("Install")
  student.click("Mac")
  answer = each("Use the link's", "Take the lesson", "")
  if not answer.is_empty() { student.click("Compose key") }
  student.visit(address)
  if not answer.is_empty() { student.click(answer) }
  student.reload()
  student.click("Install")
  expect student.value("Letters you need") == "german" and student.is_visible("Download for Mac")
}

test "each system has its own numbered steps, which name the layout" {
  tab = open_panel("Install", "US (QWERTY)", "French", "Dead keys")
  system = each(System.all)
  tab.click(system.label)
  expect tab.texts(css(".instructions:has(ol) h3"))
    == ["Install it", "Switch to it and back", "Remove it"]
  steps = tab.texts(css(".instructions ol li")).join("\n")
  expect steps.contains("French on US (QWERTY), dead keys")
  expect steps.contains("Keyboard Layout Creator 1.4") == (system == :windows)
  expect steps.contains("~/Library/Keyboard Layouts") == (system == :mac)
}

test "the tab fits a small phone, with a file or without one, and isn't printed" {
  tab = open_panel(
    "Install",
    "Swedish and Finnish",
    "Portuguese",
    each("Keys of their own", "Compose key"),
  )
  tab.paste("Other letters", russian)
  tab.resize(320, 640)
  for system in System.all {
    tab.click(system.label)
    expect not tab.overflows_horizontally(css("html"))
    expect not tab.overflows_horizontally(css(".panel"))
    expect not tab.overflows_horizontally(css("[role=tablist]"))
  }

  expect tab.texts(css(".layout-name, .instructions")).size == 4
  tab.set_printing(true)
  expect tab.texts(css(".layout-name, .instructions")) == []
}

data Downloaded { system: System, keyboard: Keyboard, bytes: List<u8> }

fn downloaded(tab: BrowserTab, system: System) -> Downloaded {
  Downloaded { system, keyboard: keyboard_in(tab), bytes: download(tab, system).body }
}

fn Downloaded.types(self, sequence: Str, caps: Bool = false) -> Text {
  var on_windows = List<WindowsPress>(), on_mac = List<MacPress>()
  for stroke in read_strokes(@keyboard, sequence) {
    (key, shift, alt_gr) = (stroke.key, stroke.shift, stroke.alt_gr)
    on_windows.push(WindowsPress { code: code_on_windows(key), shift, alt_gr, caps })

    var held = List<Text>()
    if shift { held.push("anyShift") }
    if alt_gr { held.push("anyOption") }
    if caps { held.push("caps") }
    on_mac.push(MacPress { code: code_on_mac(@keyboard.shape, key), held })
  }

  (text, is_waiting) = match @system {
    :windows => WindowsFile.read(@bytes).types(on_windows)
    :mac => MacFile.read(@bytes).types(on_mac)
  }

  expect not is_waiting
  text
}

test "case 1: French on a US keyboard, with dead keys" {
  tab = open_panel("Install", "US (QWERTY)", "French", "Dead keys")
  file = downloaded(tab, each(System.all))
  expect file.types("' then E") == "é"
    and file.types("' then Space") == "'"
    and file.types("' then T") == "'t"
  expect file.types("' then ' then E") == "''e" and file.types("/ then Shift + ,") == "«"
  expect file.types("Shift + 7") == "&" and file.types("Shift + ,") == "<"
  expect file.types("' then E", caps: true) == "É" and file.types("1", caps: true) == "1"

  title = "French on US (QWERTY), dead keys"
  if file.system == :mac {
    expect MacFile.read(file.bytes).name == title
  } else {
    expect WindowsFile.read(file.bytes).name == title
    expect not WindowsFile.read(file.bytes).has_alt_gr() and tab.texts(css(".notice")) == []
  }
}

test "case 2: Polish on a Spanish keyboard, with a held modifier" {
  file = downloaded(open_panel("Install", "Spanish", "Polish", "Held modifier"), each(System.all))
  expect file.types("AltGr + E then AltGr + < then º then AltGr + W then AltGr + 5 then ´ then O")
    == "ężº€€ó"
  expect file.types("AltGr + E then AltGr + Shift + E then W then AltGr + W", caps: true) == "ĘęW€"
}

test "case 3: a key that œ has taken is still the shortcut for Z" {
  tab = open_panel("Install", "German (QWERTZ)", "French", "Keys of their own")
  tab.click("Move œ")
  tab.click("Z key")
  file = downloaded(tab, each(System.all))
  expect file.types("Z then AltGr + Z") == "œz" and file.types("Z", caps: true) == "Œ"

  // A German keyboard's Z is where a US one has Y.
  if file.system == :mac {
    expect MacFile.read(file.bytes).types([MacPress { code: 16, held: ["command"] }]).0 == "z"
  } else {
    row = WindowsFile.read(file.bytes).rows.get(0x15) else panic("the key is missing")
    expect row.virtual_key == "Z" and row.entries[2] is none
  }
}

test "case 4: only a Mac takes three strokes after the compose key" {
  tab = open_panel("Install", "US (QWERTY)", "French", "Compose key")
  expect refusal(tab) == [
    "These take three strokes, and a Windows layout allows only two: é É è È ê Ê ë Ë à À â Â î Î ï Ï ô Ô ù Ù û Û œ Œ Choose another method.",
    "Another method would work: held modifier, or dead keys, or keys of their own.",
  ]
  file = downloaded(tab, :mac)
  expect file.types("` then ' then E") == "é"
    and file.types("` then ` then A") == "à"
    and file.types("` then ' then T") == "`'t"

  tab.type("Your keyboard", "Spanish")
  tab.type("Letters you need", "Spanish")
  for system in System.all {
    expect downloaded(tab, system).types("Ñ then ´ then A") == "ñá"
  }
}

test "case 5: a dead key behind AltGr" {
  tab = open_panel("Install", "US (QWERTY)", "French", "Dead keys")
  tab.click("Move the acute")
  tab.press("alt+'")
  file = downloaded(tab, each(System.all))
  expect file.types("AltGr + ' then E") == "é" and file.types("AltGr + ' then C") == "ç"
  expect file.types("' then E") == "'e"
  expect tab.count(css(".right-alt")) == if file.system == :windows { 1 } else { 0 }
}

test "case 6: only a Mac takes a letter above U+FFFF" {
  tab = open_panel("Install", "US (QWERTY)", "German", "Held modifier")
  tab.paste("Other letters", "𐐨")
  expect refusal(tab) == [
    "These are above U+FFFF in Unicode, which is too high for a Windows layout: 𐐨 (U+10428) 𐐀 (U+10400) Take them out of your other letters.",
  ]
  expect downloaded(tab, :mac).types("AltGr + G") == "𐐨"

  tab.type("Other letters", "")
  for system in System.all { expect downloaded(tab, system).types("AltGr + S") == "ß" }
}

test "case 7: letters that have no key stop nothing, and Caps Lock keeps Turkish i and ı apart" {
  tab = open_panel("Install", "Turkish (Q)", "German", "Held modifier")
  tab.paste("Other letters", russian)
  file = downloaded(tab, each(System.all))
  expect tab.texts(css(".keyless"))
    == ["These have no key, so the file doesn't type them: щ Щ ъ Ъ ы Ы ь Ь э Э ю Ю я Я"]
  expect file.types("İ then I then \"") == "iı\""
    and file.types("İ then I then \"", caps: true) == "İI\""
}

test "case 8: a student's sample and writing change no byte, and a link leaves their pick" {
  system = each(System.all)
  tab = open_tab("/")
  tab.click("Install")
  first = download(tab, system)
  tab.click("Sample text")
  tab.click("Edit the text")
  tab.type("Your own text", "Ma vie privée, ø")
  expect type_freely(tab, "Q") == "q"
  tab.reload()
  tab.click("Install")
  tab.click("Download for {system.label}")
  expect tab.downloads().size == 2 and tab.downloads()[1] == first

  tutor = open_tab("/", browser: "tutor")
  tutor.click("Held modifier")
  tab.visit(copied_address(tutor))
  tab.click("Use the link's")
  tab.click("Install")
  expect tab.is_checked("Held modifier")
  expect tab.texts(css(".segmented [aria-pressed=true]")) == [system.label]
}

test "the order in which keys were moved changes no byte" {
  system = each(System.all)
  var files = List<TestFile>()
  for accents in [["acute", "grave"], ["grave", "acute"]] {
    tab = open_tab("/", browser: accents[0])
    tab.click("Install")
    for accent in accents {
      tab.click("Move the {accent}")
      tab.press(if accent == "acute" { "alt+q" } else { "alt+w" })
    }

    files.push(download(tab, system))
  }

  expect files[0] == files[1]
}

test "the keyboard with the most keys downloads with 60 pasted letters" {
  tab = open_panel("Install", "Brazilian (ABNT2)", "Czech", "Dead keys")
  tab.paste("Other letters", crowd_of(60))
  expect downloaded(tab, each(System.all)).types("/ then G then Shift + / then ´ then A") == "а?á"
}

// The practice box types this for these strokes, and so does the file of each system that's listed.
// The other system has no file.
fn expect_typed(tab: BrowserTab, systems: [System], sequence: Str, text: Str) {
  expect type_freely(tab, sequence) == text
  tab.click("Install")
  for system in System.all {
    tab.click(system.label)
    expect refusal(tab).is_empty() == systems.has(system)
    if systems.has(system) { expect downloaded(tab, system).types(sequence) == text }
  }
}

fn compose_figures(tab: BrowserTab) -> Text {
  tab.texts(css("[data-method=compose] .figures")).join("")
}

fn named_for_windows(tab: BrowserTab) -> List<Text> {
  tab.click("Install")
  tab.click("Windows")
  tab.texts(css(".refusal .characters"))
}

test "skipping the accent, case 1: all of German takes two strokes, and both systems have files" {
  tab = open_panel("Install", "US (QWERTY)", "German", "Compose key")
  expect_typed(
    tab,
    System.all,
    "` then A then ` then Shift + O then ` then S then ` then Space then ` then T then ` then Shift + ' then A",
    "äÖß``t`\"a",
  )
  for system in System.all {
    file = downloaded(tab, system)
    expect file.types("` then U") == "ü" and file.types("` then U", caps: true) == "Ü"
  }

  expect compose_figures(tab) == "11 extra presses · 0 accidents"
  expect tab.texts(css(".live .gains")) == ["U ü", "O ö", "A ä", "S ß"]
  expect charted(tab) == [
    "ä ` then A", "Ä ` then Shift + A", "ö ` then O", "Ö ` then Shift + O",
    "ü ` then U", "Ü ` then Shift + U", "ß ` then S",
  ]
  expect tab.texts(css(".panel .chart hgroup p")) == [
    "US (QWERTY) · Compose key. Press one special key, then a letter. Some need an accent in between, as when two are on the same letter.",
  ]
}

test "skipping the accent, case 2: in French, just ç, « and » do" {
  tab = open_panel("Install", "US (QWERTY)", "French", "Compose key")
  expect_typed(
    tab,
    [:mac],
    "` then C then ` then Shift + , then ` then ' then E then ` then / then O",
    "ç«éœ",
  )
  expect compose_figures(tab) == "50 extra presses · 0 accidents"
  expect named_for_windows(tab) == ["é É è È ê Ê ë Ë à À â Â î Î ï Ï ô Ô ù Ù û Û œ Œ"]
  expect charted(tab).filter(cell => cell.split_text(" then ").list().size == 2)
    == ["ç ` then C", "Ç ` then Shift + C", "« ` then Shift + ,", "» ` then Shift + ."]
}

test "skipping the accent, case 3: Polish gets a Windows file once ź is left out" {
  tab = open_panel("Install", "US (QWERTY)", "Polish", "Compose key")
  expect_typed(tab, [:mac], "` then L then ` then ' then Z then ` then . then Z", "łźż")
  expect named_for_windows(tab) == ["ź Ź ż Ż"]
  tab.click("ź")
  expect_typed(tab, System.all, "` then Z", "ż")
}

test "skipping the accent, case 4: pasted letters count, and ж has no base to go by" {
  tab = open_panel("Install", "US (QWERTY)", "German", "Compose key")
  tab.paste("Other letters", "åж")
  expect_typed(
    tab,
    [:mac],
    "` then O then ` then Shift + ' then A then ` then Shift + 8 then A then ` then / then G",
    "öäåж",
  )
}

test "skipping the accent, case 5: only what the old keyboard lacks counts, or is added" {
  tab = open_panel("Install", "French (AZERTY)", "Swedish", "Compose key")
  expect_typed(
    tab,
    System.all,
    "² then A then Shift + ^ then A then ² then Shift + E then é then ² then E",
    "åäÉé²e",
  )
  expect charted(tab).filter(cell => cell.contains("²"))
    == ["å ² then A", "Å ² then Shift + A", "É ² then Shift + E"]
}

test "skipping the accent, case 6: the compose key can swallow a letter, until it's moved" {
  tab = open_panel("Install", "US (QWERTY)", "German", "Compose key")
  tab.click("Sample text")
  tab.click("Edit the text")
  tab.type("Your own text", "`a `t")
  expect tab.texts(css(".accidents li")) == ["`a → ä"]
  tab.click("Move the compose key")
  tab.click("; key")
  expect tab.is_visible("No accidents")
  expect_typed(tab, System.all, "; then A then ` then A", "ä`a")
}

test "ẞ is the capital of ß by every method, on the chart, in the practice box and in both files" {
  (method, small, capital) = each(
    ("Held modifier", "AltGr + S", "AltGr + Shift + S"),
    ("Dead keys", "/ then S", "/ then Shift + S"),
    ("Keys of their own", "]", "Shift + ]"),
    ("Compose key", "` then S", "` then Shift + S"),
  )

  tab = open_panel("Install", "US (QWERTY)", "German", method)
  expect charted(tab)[6..] == ["ß {small}"]
  tab.click("Install")
  for system in System.all {
    expect not downloaded(tab, system).types(capital).contains("ẞ")
  }

  tab.paste("Other letters", "ẞ")
  expect charted(tab)[6..] == ["ß {small}", "ẞ {capital}"]
  expect tab.count(css(".panel .letter-table tbody tr")) == 4
  expect_typed(tab, System.all, "{small} then {capital}", "ßẞ")
}

test "a missing ẞ is added as the capital of ß" {
  tab = open_panel("Install", "US (QWERTY)", "German", "Compose key")
  tab.click("Sample text")
  tab.click("Edit the text")
  tab.type("Your own text", "STRAẞE")
  expect tab.texts(css(".missing-letters b")) == ["ẞ"]
  tab.click("Add them")
  expect tab.count(css(".missing-letters")) == 0
  expect_typed(tab, System.all, "` then Shift + S", "ẞ")
}

test "ẞ brings ß with it to a language that has neither" {
  tab = open_panel("Install", "US (QWERTY)", "Italian", "Held modifier")
  tab.paste("Other letters", "ẞ")
  expect_typed(tab, System.all, "AltGr + S then AltGr + Shift + S", "ßẞ")
}

test "ß and ẞ are drawn, moved and left out as one letter" {
  tab = open_panel("Install", "US (QWERTY)", "German", "Held modifier")
  tab.paste("Other letters", "ẞ€")
  expect tab.attribute("ß", "aria-pressed") == "true"
  expect tab.texts(css(".live [data-key=s]")) == ["S ß"]
  tab.click("Move ß")
  tab.press("q")
  expect_typed(tab, System.all, "AltGr + Q then AltGr + Shift + Q", "ßẞ")

  tab.click("ß")
  expect tab.value("Other letters") == "€" and charted(tab)[6..] == ["€ AltGr + E"]
  tab.click("Undo")
  expect charted(tab)[6..8] == ["ß AltGr + Q", "ẞ AltGr + Shift + Q"]
}
