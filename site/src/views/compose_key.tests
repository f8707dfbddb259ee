// The compose key's shorter sequences, from the page's figures through to the layout files.
import test_tabs { BrowserTab, css }
import ../install/files { System }
import ../testing/downloads { download, expect_everywhere }
import ../testing/student { charted, open_panel }

with test_tabs

fn open_compose(keyboard: Str, language: Str) -> BrowserTab {
  open_panel("Sample text", keyboard, language, "Compose key")
}

fn compose_figures(tab: BrowserTab) -> Text {
  tab.texts(css("[data-method=compose] .figures")).join("")
}

fn named_for_windows(tab: BrowserTab) -> List<Text> {
  tab.click("Install")
  tab.click("Windows")
  tab.texts(css(".refusal .characters"))
}

test "all of German takes two strokes, and both systems have files" {
  tab = open_compose("US (QWERTY)", "German")
  expect_everywhere(tab, System.all, "` then A then ` then Shift + O then ` then S", "äÖß")
  expect_everywhere(tab, System.all, "` then Space then ` then T", "``t")
  expect_everywhere(tab, System.all, "` then Shift + ' then A", "`\"a")
  for system in System.all {
    layout = download(tab, system)
    expect layout.types("` then U") == "ü" and layout.types("` then U", caps: true) == "Ü"
  }

  expect compose_figures(tab) == "11 extra presses · 0 accidents"
  expect tab.texts(css(".live .gains")) == ["U ü", "O ö", "A ä", "S ß"]
  expect charted(tab) == [
    "ä ` then A", "Ä ` then Shift + A", "ö ` then O", "Ö ` then Shift + O",
    "ü ` then U", "Ü ` then Shift + U", "ß ` then S",
  ]
  expect tab.texts(css(".panel .chart hgroup p")) == [
    "US (QWERTY) · Compose key. Press one special key, then a letter. Some need an accent in between, as when two are on the same letter.",
  ]
}

test "in French, just ç, « and » skip their accents" {
  tab = open_compose("US (QWERTY)", "French")
  expect_everywhere(tab, [:mac], "` then C then ` then Shift + ,", "ç«")
  expect_everywhere(tab, [:mac], "` then ' then E then ` then / then O", "éœ")
  expect compose_figures(tab) == "50 extra presses · 0 accidents"
  expect named_for_windows(tab) == ["é É è È ê Ê ë Ë à À â Â î Î ï Ï ô Ô ù Ù û Û œ Œ"]
  expect charted(tab).filter(cell => cell.split_text(" then ").list().size == 2)
    == ["ç ` then C", "Ç ` then Shift + C", "« ` then Shift + ,", "» ` then Shift + ."]
}

test "Polish gets a Windows file once ź is left out" {
  tab = open_compose("US (QWERTY)", "Polish")
  expect_everywhere(tab, [:mac], "` then L then ` then ' then Z then ` then . then Z", "łźż")
  expect named_for_windows(tab) == ["ź Ź ż Ż"]
  tab.click("ź")
  expect_everywhere(tab, System.all, "` then Z", "ż")
}

test "pasted letters count, and ж has no base to go by" {
  tab = open_compose("US (QWERTY)", "German")
  tab.paste("Other letters", "åж")
  expect_everywhere(tab, [:mac], "` then O then ` then Shift + ' then A", "öä")
  expect_everywhere(tab, [:mac], "` then Shift + 8 then A then ` then / then G", "åж")
}

test "only what the old keyboard lacks counts, or is added" {
  tab = open_compose("French (AZERTY)", "Swedish")
  expect_everywhere(tab, System.all, "² then A then Shift + ^ then A", "åä")
  expect_everywhere(tab, System.all, "² then Shift + E then é then ² then E", "Éé²e")
  expect charted(tab).filter(cell => cell.contains("²"))
    == ["å ² then A", "Å ² then Shift + A", "É ² then Shift + E"]
}

test "the compose key can swallow a letter, until it's moved" {
  tab = open_compose("US (QWERTY)", "German")
  tab.click("Edit the text")
  tab.type("Your own text", "`a `t")
  expect tab.texts(css(".accidents li")) == ["`a → ä"]
  tab.click("Move the compose key")
  tab.click("; key")
  expect tab.is_visible("No accidents")
  expect_everywhere(tab, System.all, "; then A then ` then A", "ä`a")
}
