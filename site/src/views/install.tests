import test_tabs { BrowserTab, TestFile, css, open_tab }
import ../methods/design { russian }

with test_tabs

fn open_install(keyboard: Str, language: Str, method: Str) -> BrowserTab {
  tab = open_tab("/")
  tab.type("Your keyboard", keyboard)
  tab.type("Letters you need", language)
  tab.click(method)
  tab.click("Install")
  tab
}

fn download(tab: BrowserTab, system: System) -> TestFile {
  before = tab.downloads().size
  tab.click(system.label)
  tab.click("Download for {system.label}")
  expect tab.downloads().size == before + 1
  tab.downloads()[before]
}

fn refusal(tab: BrowserTab) -> List<Text> {
  expect tab.count(css(".refusal")) + tab.count(css(".download")) == 1
  tab.texts(css(".refusal p"))
}

test "Install comes after Key chart, begins with Windows, and names its files" {
  tab = open_tab("/")
  expect tab.texts(css("[role=tab]")) == ["Sample text", "Practice", "Key chart", "Install"]
  tab.click("Install")
  expect tab.texts(css(".segmented [aria-pressed=true]")) == ["Windows"]
  expect tab.texts(css(".layout-name")) == ["French on US (QWERTY), dead keys"]
  expect download(tab, :windows).name == "french-on-us-dead-keys.klc"
  expect download(tab, :mac).name == "french-on-us-dead-keys.keylayout"
  expect tab.texts(css(".notice")) == [
    "Either Option key is AltGr. The drawn keys replace Apple's own, including its Option signs.",
  ]
}

test "Windows warns of the right Alt key only if it's needed and was plain Alt" {
  expect open_install("US (Dvorak)", "French", "Keys of their own").texts(css(".notice"))
    == ["With this layout, the right Alt key becomes AltGr. Use the left one for Alt shortcuts."]
  expect open_install("US (Dvorak)", "French", "Dead keys").texts(css(".notice")) == []
  expect open_install("UK (QWERTY)", "French", "Held modifier").texts(css(".notice")) == []
}

test "a refusal gives each of its reasons, and suggests no method that would fail too" {
  tab = open_install("German (QWERTZ)", "German", "Compose key")
  tab.paste("Other letters", "µ😀")
  expect refusal(tab) == [
    "These take three strokes, and a Windows layout allows only two: Μ 😀 Choose another method.",
    "These are above U+FFFF in Unicode, which is too high for a Windows layout: 😀 Take them out of your other letters.",
  ]

  tab.type("Other letters", "µ")
  tab.click("Dead keys")
  expect refusal(tab) == [
    "These end with a stroke that has no character of its own, which Windows can't follow after a dead key: Μ Take those letters out, or choose another method.",
    "Another method would work: held modifier, or keys of their own.",
  ]
  tab.click("Held modifier")
  expect refusal(tab) == []
}

test "a method that has no room for the letters in the way isn't suggested" {
  tab = open_install("Turkish (Q)", "German", "Compose key")
  tab.paste("Other letters", russian)
  expect refusal(tab).last() == "Another method would work: dead keys, or keys of their own."
}

test "the pick is kept in the browser, and no link or lesson carries it or changes it" {
  tutor = open_install("Italian", "German", "Held modifier")
  tutor.click("Copy a link")
  link = tutor.copied()
  tutor.click("Mac")
  tutor.click("Copy a link")
  expect tutor.copied() == link
  address = "/#{link?.cut('#').1 else ""}"

  student = open_tab("/", browser: "student")
  student.click("Install")
  student.click("Mac")
  answer = each("Use the link's", "Take the lesson", "")
  if not answer.is_empty() { student.click("Compose key") }
  student.visit(address)
  if not answer.is_empty() { student.click(answer) }
  student.reload()
  student.click("Install")
  expect student.value("Letters you need") == "german" and student.is_visible("Download for Mac")
}

test "each system has its own numbered steps, which name the layout" {
  tab = open_install("US (QWERTY)", "French", "Dead keys")
  system = each(System.all)
  tab.click(system.label)
  expect tab.texts(css(".instructions:has(ol) h3"))
    == ["Install it", "Switch to it and back", "Remove it"]
  steps = tab.texts(css(".instructions ol li")).join("\n")
  expect steps.contains("French on US (QWERTY), dead keys")
  expect steps.contains("Keyboard Layout Creator 1.4") == (system == :windows)
  expect steps.contains("~/Library/Keyboard Layouts") == (system == :mac)
}

test "the tab fits a small phone, with a file or without one, and isn't printed" {
  tab = open_install("Swedish and Finnish", "Portuguese", each("Keys of their own", "Compose key"))
  tab.paste("Other letters", russian)
  tab.resize(320, 640)
  for system in System.all {
    tab.click(system.label)
    expect not tab.overflows_horizontally(css("html"))
    expect not tab.overflows_horizontally(css(".panel"))
    expect not tab.overflows_horizontally(css("[role=tablist]"))
  }

  expect tab.texts(css(".layout-name, .instructions")).size == 4
  tab.set_printing(true)
  expect tab.texts(css(".layout-name, .instructions")) == []
}
