// Downloads a layout file from the open Install tab, and types by it as its system would.
import test_tabs { BrowserTab, TestFile, css }
import ../catalog/keyboards { Keyboard }
import ../install/files { System }
import ../install/mac_reader { MacFile, presses_on_mac }
import ../install/windows_reader { WindowsFile, presses_on_windows }
import ./sequences { read_strokes }
import ./student { keyboard_in, type_freely }

pub data Download { system: System, keyboard: Keyboard, file: TestFile }

pub fn download(tab: BrowserTab, system: System) -> Download {
  before = tab.downloads().size
  tab.click(system.label)
  tab.click("Download for {system.label}")
  expect tab.downloads().size == before + 1
  Download { system, keyboard: keyboard_in(tab), file: tab.downloads()[before] }
}

pub fn Download.types(self, sequence: Str, caps: Bool = false) -> Text {
  strokes = read_strokes(@keyboard, sequence)
  (text, is_waiting) = match @system {
    :windows => WindowsFile.read(@file.body).types(presses_on_windows(strokes, caps))
    :mac => MacFile.read(@file.body).types(presses_on_mac(@keyboard.shape, strokes, caps))
  }

  expect not is_waiting
  text
}

// What the tab says in place of a file. It's empty if there's one to download.
pub fn refusal(tab: BrowserTab) -> List<Text> {
  expect tab.count(css(".refusal")) + tab.count(css(".download")) == 1
  tab.texts(css(".refusal p"))
}

// The practice box types this text for this sequence, and so does the file of each system that's
// listed. The other system has no file.
pub fn expect_everywhere(tab: BrowserTab, systems: [System], sequence: Str, text: Str) {
  expect type_freely(tab, sequence) == text
  tab.click("Install")
  for system in System.all {
    tab.click(system.label)
    expect refusal(tab).is_empty() == systems.has(system)
    if systems.has(system) { expect download(tab, system).types(sequence) == text }
  }
}
