import test_tabs { TestFile, css, open_tab }
import ../install/mac_reader { MacFile, MacPress }
import ../install/windows_reader { WindowsFile }
import ../testing/downloads { download, refusal }
import ../testing/fixtures { crowd_of, russian }
import ../testing/student { copied_address, open_panel, type_freely }

with test_tabs

test "Install comes after Key chart, begins with Windows, and names its files" {
  tab = open_tab("/")
  expect tab.texts(css("[role=tab]")) == ["Sample text", "Practice", "Key chart", "Install"]
  tab.click("Install")
  expect tab.texts(css(".segmented [aria-pressed=true]")) == ["Windows"]
  expect tab.texts(css(".layout-name")) == ["French on US (QWERTY), dead keys"]
  expect download(tab, :windows).file.name == "french-on-us-dead-keys.klc"
  expect download(tab, :mac).file.name == "french-on-us-dead-keys.keylayout"
  expect tab.texts(css(".notice")) == [
    "Either Option key is AltGr. The drawn keys replace Apple's own, including its Option signs.",
  ]
}

test "Windows warns of the right Alt key only if it's needed and was plain Alt" {
  expect open_panel("Install", "US (Dvorak)", "French", "Keys of their own").texts(css(".notice"))
    == ["With this layout, the right Alt key becomes AltGr. Use the left one for Alt shortcuts."]
  expect open_panel("Install", "US (Dvorak)", "French", "Dead keys").texts(css(".notice")) == []
  expect open_panel("Install", "UK (QWERTY)", "French", "Held modifier").texts(css(".notice")) == []
}

test "a refusal gives each of its reasons, and suggests no method that would fail too" {
  tab = open_panel("Install", "German (QWERTZ)", "German", "Compose key")
  tab.paste("Other letters", "µ😀")
  expect refusal(tab) == [
    "These take three strokes, and a Windows layout allows only two: 😀 (U+1F600) Choose another method.",
    "These are above U+FFFF in Unicode, which is too high for a Windows layout: 😀 (U+1F600) Take them out of your other letters.",
    "These end with a stroke that has no character of its own, which Windows can't follow after a dead key: Μ Take those letters out, or choose another method.",
  ]

  tab.type("Other letters", "µ")
  tab.click("Dead keys")
  expect refusal(tab) == [
    "These end with a stroke that has no character of its own, which Windows can't follow after a dead key: Μ Take those letters out, or choose another method.",
    "Another method would work: held modifier, or keys of their own.",
  ]
  tab.click("Held modifier")
  expect refusal(tab) == []
}

test "a method that has no room for the letters in the way isn't suggested" {
  tab = open_panel("Install", "Turkish (Q)", "German", "Compose key")
  tab.paste("Other letters", russian)
  expect refusal(tab).last() == "Another method would work: dead keys, or keys of their own."
}

test "the pick is kept in the browser, and no link or lesson carries it or changes it" {
  tutor = open_panel("Install", "Italian", "German", "Held modifier")
  address = copied_address(tutor)
  tutor.click("Mac")
  expect copied_address(tutor) == address

  student = open_tab("/", browser: "student")
  student.click("Install")
  student.click("Mac")
  answer = each("Use the link's", "Take the lesson", "")
  if not answer.is_empty() { student.click("Compose key") }
  student.visit(address)
  if not answer.is_empty() { student.click(answer) }
  student.reload()
  student.click("Install")
  expect student.value("Letters you need") == "german" and student.is_visible("Download for Mac")
}

test "each system has its own numbered steps, which name the layout" {
  tab = open_panel("Install", "US (QWERTY)", "French", "Dead keys")
  system = each(System.all)
  tab.click(system.label)
  expect tab.texts(css(".instructions:has(ol) h3"))
    == ["Install it", "Switch to it and back", "Remove it"]
  steps = tab.texts(css(".instructions ol li")).join("\n")
  expect steps.contains("French on US (QWERTY), dead keys")
  expect steps.contains("Keyboard Layout Creator 1.4") == (system == :windows)
  expect steps.contains("~/Library/Keyboard Layouts") == (system == :mac)
}

test "the tab fits a small phone, with a file or without one, and isn't printed" {
  tab = open_panel(
    "Install",
    "Swedish and Finnish",
    "Portuguese",
    each("Keys of their own", "Compose key"),
  )
  tab.paste("Other letters", russian)
  tab.resize(320, 640)
  for system in System.all {
    tab.click(system.label)
    expect not tab.overflows_horizontally(css("html"))
    expect not tab.overflows_horizontally(css(".panel"))
    expect not tab.overflows_horizontally(css("[role=tablist]"))
  }

  expect tab.texts(css(".layout-name, .instructions")).size == 4
  tab.set_printing(true)
  expect tab.texts(css(".layout-name, .instructions")) == []
}

test "French with dead keys is named and typed as on the page, and leaves the right Alt key alone" {
  tab = open_panel("Install", "US (QWERTY)", "French", "Dead keys")
  layout = download(tab, each(System.all))
  expect layout.types("' then E") == "é"
    and layout.types("' then Space") == "'"
    and layout.types("' then T") == "'t"
  expect layout.types("' then ' then E") == "''e" and layout.types("/ then Shift + ,") == "«"
  expect layout.types("Shift + 7") == "&" and layout.types("Shift + ,") == "<"
  expect layout.types("' then E", caps: true) == "É" and layout.types("1", caps: true) == "1"

  title = "French on US (QWERTY), dead keys"
  if layout.system == :mac {
    expect MacFile.read(layout.file.body).name == title
  } else {
    expect WindowsFile.read(layout.file.body).name == title
    expect not WindowsFile.read(layout.file.body).has_alt_gr() and tab.texts(css(".notice")) == []
  }
}

test "a held modifier's file has the new letters, the displaced € and the old dead keys" {
  layout = download(open_panel("Install", "Spanish", "Polish", "Held modifier"), each(System.all))
  expect layout.types("AltGr + E then AltGr + < then º then AltGr + W then AltGr + 5 then ´ then O")
    == "ężº€€ó"
  expect layout.types("AltGr + E then AltGr + Shift + E then W then AltGr + W", caps: true)
    == "ĘęW€"
}

test "a key that œ has taken is still the shortcut for Z" {
  tab = open_panel("Install", "German (QWERTZ)", "French", "Keys of their own")
  tab.click("Move œ")
  tab.click("Z key")
  layout = download(tab, each(System.all))
  expect layout.types("Z then AltGr + Z") == "œz" and layout.types("Z", caps: true) == "Œ"

  // A German keyboard's Z is where a US one has Y.
  if layout.system == :mac {
    expect MacFile.read(layout.file.body).types([MacPress { code: 16, held: ["command"] }]).0 == "z"
  } else {
    row = WindowsFile.read(layout.file.body).rows.get(0x15) else panic("the key is missing")
    expect row.virtual_key == "Z" and row.entries[2] is none
  }
}

test "only a Mac takes three strokes after the compose key" {
  tab = open_panel("Install", "US (QWERTY)", "French", "Compose key")
  expect refusal(tab) == [
    "These take three strokes, and a Windows layout allows only two: é É è È ê Ê ë Ë à À â Â î Î ï Ï ô Ô ù Ù û Û œ Œ Choose another method.",
    "Another method would work: held modifier, or dead keys, or keys of their own.",
  ]
  layout = download(tab, :mac)
  expect layout.types("` then ' then E") == "é"
    and layout.types("` then ` then A") == "à"
    and layout.types("` then ' then T") == "`'t"

  tab.type("Your keyboard", "Spanish")
  tab.type("Letters you need", "Spanish")
  for system in System.all {
    expect download(tab, system).types("Ñ then ´ then A") == "ñá"
  }
}

test "a dead key that's moved behind AltGr is there in both files" {
  tab = open_panel("Install", "US (QWERTY)", "French", "Dead keys")
  tab.click("Move the acute")
  tab.press("alt+'")
  layout = download(tab, each(System.all))
  expect layout.types("AltGr + ' then E") == "é" and layout.types("AltGr + ' then C") == "ç"
  expect layout.types("' then E") == "'e"
  expect tab.count(css(".right-alt")) == if layout.system == :windows { 1 } else { 0 }
}

test "only a Mac takes a letter above U+FFFF" {
  tab = open_panel("Install", "US (QWERTY)", "German", "Held modifier")
  tab.paste("Other letters", "𐐨")
  expect refusal(tab) == [
    "These are above U+FFFF in Unicode, which is too high for a Windows layout: 𐐨 (U+10428) 𐐀 (U+10400) Take them out of your other letters.",
  ]
  expect download(tab, :mac).types("AltGr + G") == "𐐨"

  tab.type("Other letters", "")
  for system in System.all { expect download(tab, system).types("AltGr + S") == "ß" }
}

test "letters that have no key stop nothing, and Caps Lock keeps Turkish i and ı apart" {
  tab = open_panel("Install", "Turkish (Q)", "German", "Held modifier")
  tab.paste("Other letters", russian)
  layout = download(tab, each(System.all))
  expect tab.texts(css(".keyless"))
    == ["These have no key, so the file doesn't type them: щ Щ ъ Ъ ы Ы ь Ь э Э ю Ю я Я"]
  expect layout.types("İ then I then \"") == "iı\""
    and layout.types("İ then I then \"", caps: true) == "İI\""
}

test "a student's sample and writing change no byte, and a link leaves their pick" {
  system = each(System.all)
  tab = open_tab("/")
  tab.click("Install")
  first = download(tab, system).file
  tab.click("Sample text")
  tab.click("Edit the text")
  tab.type("Your own text", "Ma vie privée, ø")
  expect type_freely(tab, "Q") == "q"
  tab.reload()
  tab.click("Install")
  tab.click("Download for {system.label}")
  expect tab.downloads().size == 2 and tab.downloads()[1] == first

  tutor = open_tab("/", browser: "tutor")
  tutor.click("Held modifier")
  tab.visit(copied_address(tutor))
  tab.click("Use the link's")
  tab.click("Install")
  expect tab.is_checked("Held modifier")
  expect tab.texts(css(".segmented [aria-pressed=true]")) == [system.label]
}

test "the order in which keys were moved changes no byte" {
  system = each(System.all)
  var files = List<TestFile>()
  for accents in [["acute", "grave"], ["grave", "acute"]] {
    tab = open_tab("/", browser: accents[0])
    tab.click("Install")
    for accent in accents {
      tab.click("Move the {accent}")
      tab.press(if accent == "acute" { "alt+q" } else { "alt+w" })
    }

    files.push(download(tab, system).file)
  }

  expect files[0] == files[1]
}

test "the keyboard with the most keys downloads with 60 pasted letters" {
  tab = open_panel("Install", "Brazilian (ABNT2)", "Czech", "Dead keys")
  tab.paste("Other letters", crowd_of(60))
  expect download(tab, each(System.all)).types("/ then G then Shift + / then ´ then A") == "а?á"
}
