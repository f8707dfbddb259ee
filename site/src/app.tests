import codec
import test_tabs { BrowserTab, css, open_blank_tab, open_tab, role, wait }
import unicode
import ./catalog/languages { Language }
import ./methods/design { Method }
import ./state/choices { Choices }
import ./testing/student { charted, copied_address, type_freely }

with test_tabs

// Changes every kind of choice from its default.
fn customize(tab: BrowserTab) {
  tab.type("Your keyboard", "Italian")
  tab.type("Letters you need", "German")
  tab.click("ö")
  tab.paste("Other letters", "ñ")
  tab.click("Held modifier")
  tab.click("Move ä")
  tab.click("Q key")
  tab.click("Edit the text")
  tab.type("Your own text", "Bär & öl #1")
}

fn is_customized(tab: BrowserTab) -> Bool {
  tab.value("Your keyboard") == "italian"
    and tab.texts(css(".method:has(:checked) .example")) == ["AltGr + Q → ä"]
    and tab.value("Other letters") == "ñ"
    and tab.texts(css(".specimen")) == ["Bär & öl #1"]
    and tab.texts(css(".missing-letters b")) == ["ö"]
}

test "the choices outlast a reload" {
  tab = open_tab("/")
  expect not is_customized(tab)
  customize(tab)
  tab.reload()
  expect is_customized(tab)
}

test "two tabs that take turns keep each other's changes" {
  (first, second) = (open_tab("/"), open_tab("/"))
  first.click("Move the acute")
  second.type("Letters you need", "German")
  first.click("Compose key")
  second.click("ß")
  for tab in [first, second] {
    expect tab.is_checked("Compose key") and tab.count(css(".prompt")) == 0
    expect tab.texts(css(".missing-letters b")) == ["ß"]
  }
}

test "the page works when nothing can be saved, or what's saved can't be read" {
  tab = open_blank_tab()
  tab.store(:local, "accent-keyboard", "\{\"keyboard\": \"piano\"}")
  tab.set_storage_full(true)
  tab.visit("/")
  expect tab.value("Your keyboard") == "us"
  customize(tab)
  expect is_customized(tab)
}

// Students' browsers and tutors' links hold texts like this, so its names can't change.
const saved_choices = `{"keyboard":"us","language":"german","method":"held","left_out":["ö"],"other_letters":"ẞ","own_sample":"Öl","pins":[{"keyboard":"us","method":"held","placement":{"subject":{"letter":"ẞ"},"stroke":{"key":"q","shift":false,"alt_gr":false}}}]}`

test "choices that were saved or linked earlier still open, and are written as they were" {
  address = "/#choices={codec.base64_url(saved_choices)}"
  tab = open_blank_tab()
  if each(false, true) {
    tab.visit(address)
  } else {
    tab.store(:local, "accent-keyboard", saved_choices)
    tab.visit("/")
  }

  expect tab.texts(css(".missing-letters b")) == ["Ö"]
  expect charted(tab)[4..] == ["ß AltGr + Q", "ẞ AltGr + Shift + Q"]
  expect stored_choices(tab) == saved_choices and copied_address(tab) == address
}

test "a link brings the choices to another browser, once" {
  tutor = open_tab("/")
  customize(tutor)
  student = open_tab(copied_address(tutor), browser: "student")
  expect is_customized(student)
  expect student.address() == "/"
  student.click("Compose key")
  student.reload()
  expect student.is_checked("Compose key")
}

test "a link that replaces a student's own choices asks first, and can be undone" {
  address = copied_address(open_tab("/"))
  student = open_tab("/", browser: "student")
  customize(student)
  student.visit(address)
  student.click("Keep mine")
  expect is_customized(student)
  student.visit(address)
  student.click("Use the link's")
  expect student.value("Your keyboard") == "us"
  student.click("Undo")
  expect is_customized(student)
}

test "a link that's opened and left unread takes nothing from a student" {
  address = copied_address(open_tab("/"))
  student = open_tab("/", browser: "student")
  customize(student)
  unread = open_tab(address, browser: "student")
  unread.hide()
  wait(1m)
  expect is_customized(student)
  unread.show()
  unread.click("Use the link's")
  expect student.value("Your keyboard") == "us"
}

test "a link that was cut short changes nothing" {
  tab = open_tab("/")
  address = copied_address(tab)
  customize(tab)
  tab.visit(address[..40])
  expect tab.is_visible("That link is damaged, so nothing was changed.")
  expect is_customized(tab)
}

// A lesson in French without ë, from a tutor with a US keyboard and dead keys.
fn lesson_address() -> Text {
  tutor = open_tab("/", browser: "tutor")
  tutor.click("ë")
  tutor.paste("Other letters", "ø")
  tutor.click("Edit the text")
  tutor.type("Your own text", "Un œuf")
  copied_address(tutor)
}

fn open_german_student() -> BrowserTab {
  student = open_tab("/")
  student.type("Your keyboard", "German (QWERTZ)")
  student.click("Held modifier")
  student.click("Move œ")
  student.click("P key")
  student
}

fn stored_choices(tab: BrowserTab) -> Text {
  tab.stored(:local, "accent-keyboard") else panic("nothing was saved")
}

test "a link's question says what each answer replaces, and taking the lesson is the main one" {
  student = open_german_student()
  student.visit(lesson_address())
  expect student.texts(css("dialog li")) == [
    "Take the lesson replaces your language, letters and sample text. You keep your keyboard, method and moved keys.",
    "Use the link's replaces your keyboard, method and moved keys, as well as your language, letters and sample text.",
    "Keep mine replaces nothing.",
  ]
  expect student.texts(css("dialog button.primary")) == ["Take the lesson"]
  expect student.is_focused(role(:button, "Keep mine"))
}

test "a student who takes the lesson keeps their keyboard, method and moved keys, and can undo it" {
  student = open_german_student()
  before = stored_choices(student)
  student.visit(lesson_address())
  student.click("Take the lesson")
  expect student.count(css("dialog")) == 0
  expect student.value("Your keyboard") == "german" and student.is_checked("Held modifier")
  expect student.is_visible("Put them back")
  expect student.texts(css(".specimen")) == ["Un œuf"]

  student.click("Key chart")
  ways = student.texts(css(".letter-table td:first-child"))
  expect ways.has("œ AltGr + P") and ways.has("ø AltGr + O")
  expect ways.map(way => way.cut(' ').0).join("") == "éèêàâîïôùûçœ«»ø"

  student.click("Undo")
  expect stored_choices(student) == before
}

test "a student who uses the link's choices gets its keyboard and method too" {
  student = open_german_student()
  student.visit(lesson_address())
  student.click("Use the link's")
  expect student.value("Your keyboard") == "us" and student.is_checked("Dead keys")
  expect student.texts(css(".specimen")) == ["Un œuf"]
}

test "a lesson with its language's own sample replaces all of a student's letters and sample" {
  address = copied_address(open_tab("/", browser: "tutor"))
  student = open_tab("/")
  customize(student)
  student.visit(address)
  student.click("Take the lesson")
  expect student.value("Letters you need") == "french" and student.value("Other letters") == ""
  expect student.has_text(css(".specimen"), "C'est l'été à Besançon")
  student.click("Undo")
  expect is_customized(student)
}

test "neither a lesson nor its Undo takes back what the student chose in another tab meanwhile" {
  (student, other) = (open_german_student(), open_tab("/"))
  student.visit(lesson_address())
  other.type("Your keyboard", "Italian")
  student.click("Take the lesson")
  other.click("Compose key")
  student.click("Undo")
  for tab in [student, other] {
    expect tab.value("Your keyboard") == "italian" and tab.is_checked("Compose key")
    expect tab.value("Other letters") == ""
  }
}

test "letters that were pasted after a lesson aren't lost to its Undo" {
  tab = open_tab("/")
  tab.paste("Other letters", "ø")
  tab.visit("/#choices={Choices { language: :german }.code()}")
  tab.click("Take the lesson")
  tab.paste("Other letters", "ñ")
  tab.click("Undo")
  expect tab.value("Letters you need") == "french" and tab.value("Other letters") == "ø"
  expect tab.is_visible("That replaced what you had done since.")
  tab.click("Undo")
  expect tab.value("Letters you need") == "german" and tab.value("Other letters") == "ñ"
}

test "a link's question fits a phone" {
  student = open_german_student()
  student.resize(320, 640)
  student.visit(lesson_address())
  expect not student.overflows_horizontally(css("dialog"))
  for box in student.bounding_boxes(css("dialog button")) {
    expect box.x >= 0.0 and box.x + box.width <= 320.0 and box.y + box.height <= 640.0
  }
}

// Each thing that a student makes, the button that discards it, and how two versions of it read.
table Work | discard: Str            | first: Str     | second: Str {
  sample   | "Use the French sample" | "q"            | "w"
  writing  | "Start over"            | "q"            | "w"
  move     | "Put them back"         | "Q then E → é" | "W then E → é"
}

fn Work.open(self, tab: BrowserTab) {
  tab.click(if self == :writing { "Practice" } else { "Sample text" })
  if self == :writing { tab.click("Type freely") }
}

fn Work.make(self, tab: BrowserTab, letter: Str) {
  @open(tab)
  match self {
    :sample => {
      tab.click("Edit the text")
      tab.type("Your own text", letter)
      tab.click("Done")
    }
    :writing => tab.press(letter)
    :move => {
      tab.click("Move the acute")
      tab.press(letter)
    }
  }
}

fn Work.read(self, tab: BrowserTab) -> Text {
  @open(tab)
  selector = match self {
    :sample => ".specimen"
    :writing => ".typed"
    :move => "[data-method=dead_keys] .example"
  }

  tab.texts(css(selector)).join("")
}

test "whatever a student makes outlasts a reload, a second tab and a link that they ignore" {
  work = each(Work.all)
  address = copied_address(open_tab("/", browser: "tutor"))
  tab = open_tab("/")
  work.make(tab, "q")
  expect work.read(open_tab("/")) == work.first
  tab.visit(address)
  wait(1m)
  tab.reload()
  expect work.read(tab) == work.first
}

test "a student's writing and moved keys outlast a lesson, its Undo and a reload" {
  work = each(Work.writing, Work.move)
  tab = open_tab("/")
  tab.click("ô")
  work.make(tab, "q")
  tab.visit(lesson_address())
  tab.click("Take the lesson")
  expect work.read(tab) == work.first
  tab.click("Undo")
  tab.reload()
  expect work.read(tab) == work.first
}

test "whatever is discarded can be brought back, without losing what was made since" {
  work = each(Work.all)
  tab = open_tab("/")
  work.make(tab, "q")
  tab.click(work.discard)
  expect work.read(tab) != work.first
  work.make(if each(false, true) { open_tab("/") } else { tab }, "w")
  tab.click("Undo")
  expect work.read(tab) == work.first
  tab.click("Undo")
  expect work.read(tab) == work.second
}

type Pasting = not_pasted | small | capital | separate_accent

fn Pasting.write(self, small: Char) -> Text {
  match self {
    :not_pasted => ""
    :small => "{small}"
    :capital => "{unicode.upper_char(small)}, "
    :separate_accent => unicode.nfd("{small}")
  }
}

test "a click loses pasted letters only with an Undo, and offers none if it loses nothing" {
  set_time_limit(120s)
  language = each(Language.all)
  letters = language.letters.char_list()
  pasted = List.filled_by(letters.size, i => Pasting.all[i % Pasting.all.size].write(letters[i]))
  other_letters = pasted.join("") + "€n\u{303}"
  tab = open_tab("/#choices={Choices { language, other_letters }.code()}")
  for control in tab.texts(css(".steps button")) + Method.all.map(method => "{method.label}") {
    (saved, before) = (stored_choices(tab), tab.value("Other letters"))
    tab.click(control)

    after = unicode.nfc(tab.value("Other letters")).char_list()
    has_lost = unicode.nfc(before).char_list().any(character => not after.has(character))
    expect tab.count(css(".toast")) == if has_lost { 1 } else { 0 }
    if has_lost {
      tab.click("Undo")
      expect stored_choices(tab) == saved
    }
  }
}

type FakePrinter {}

FakePrinter is Printer {
  fn print_page(self) {}
}

test "Print the chart opens the print dialog once, from any panel" with Printer = FakePrinter {} {
  tab = open_tab("/")
  tab.click(each("Sample text", "Practice", "Key chart", "Install"))
  expect Printer.print_page.calls.size == 0
  tab.click("Print the chart")
  expect Printer.print_page.calls.size == 1
}

test "README.md's example runs as it's shown" with Printer = FakePrinter {} {
  tab = open_tab("/")
  expect tab.is_checked("Dead keys")
    and tab.texts(css(".method .about")) == [
      "Held modifier AltGr + E → é Disturbs nothing 22 extra presses · 0 accidents",
      "Dead keys ' then E → é Disturbs ` ' / ^ \" 39 extra presses · 3 accidents",
      "Compose key ` then ' then E → é Disturbs ` 50 extra presses · 0 accidents",
      "Keys of their own ` → é Disturbs ` 2 3 4 5 6 7 8 and 20 more 3 extra presses · 2 accidents",
    ]
  expect tab.texts(css(".accidents li")).first() == "C'est → Cést"

  tab.click("Held modifier")
  expect tab.texts(css(".totals")) == ["22 extra presses for 183 characters"]
  expect tab.is_visible("No accidents")
  expect type_freely(tab, "AltGr + E then T then AltGr + E") == "été"

  tab.click("Print the chart")
  expect Printer.print_page.calls.size == 1
  tab.set_printing(true)
  expect tab.texts(css("h2")) == ["French letters on your keyboard"]
  expect tab.texts(css(".letter-table td"))[..2] == ["é AltGr + E", "É AltGr + Shift + E"]
  expect tab.is_visible("Nothing has moved.")
  expect tab.texts(css(".verdict")) == ["Following this chart types the text exactly."]
}

test "every panel fits a phone" {
  tab = open_tab("/")
  tab.resize(360, 740)
  tab.click("Compose key")
  for panel in ["Sample text", "Practice", "Install", "Key chart"] {
    tab.click(panel)
    expect not tab.overflows_horizontally(css("html"))
  }

  expect not tab.overflows_horizontally(css(".panel .letter-table"))
}

test "random use never breaks the page" {
  set_time_limit(120s)
  open_tab("/").run_random_steps(80)
}
