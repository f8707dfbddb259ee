// The student's choices, and the keyboard that follows from them.
import storage
import ../catalog/keyboards { Keyboard }
import ../catalog/languages { Language }
import ../methods/design { Brief, Method }
import ../methods/moves { Move }
import ../methods/outcome { Outcome }
import ../rules/letters { Letter }
import ./choices { Choices, Lesson }
import ./discarding { offer_undo, replace_with_undo }

live saved = storage.slot("accent-keyboard", Choices {})

pub live chosen = @saved.value
pub live keyboard = @chosen.keyboard
pub live method = @chosen.method
live wanted = @chosen.wanted()
pub live brief = Brief(@keyboard, @wanted)
pub live needed = @brief.needed()
pub live start = @brief.start
pub live sample = @chosen.sample()

// Every method is worked out, so that they can be compared.
live moves = Method.all.map(option => @chosen.moves_for(option))
live designs = Method.all.map(option => design.design(@brief, option, @moves[Int(option)]))
pub live outcomes = Method.all.map(option => Outcome(option, @designs[Int(option)], @sample))
pub live current = @designs[Int(@method)]
pub live tried = @outcomes[Int(@method)].tried
pub live unplaced = @current.chart.unplaced()

live followed = @current.chart.follow(@sample)

// What comes of following the chart: the sample, less the letters that are missing.
pub live goal = @followed.typed
pub live missing = @followed.missing

pub live first_over_limit = @chosen.others().first_over_limit

pub live can_add_missing = {
  var asked = copy @chosen
  asked.ask_for(@missing)
  asked != @chosen
}

pub fn choose_keyboard(choice: Keyboard) { @saved.change(it => it.keyboard = choice) }

pub fn choose_language(choice: Language) { @saved.change(it => it.language = choice) }

pub fn choose_method(choice: Method) { @saved.change(it => it.method = choice) }

pub action toggle_letter(letter: Letter) {
  overlap if running

  (before, after) = @saved.change(it => {
    lesson = it.lesson()
    it.toggle(letter)
    (lesson, it.lesson())
  })

  if after.other_letters == before.other_letters { return }
  notice = "Leaving out {letter.small} also took it from your other letters."
  await offer_undo(notice, before, after, lesson => @saved.change(it => it.swap_letters(lesson)))
}

pub fn write_other_letters(text: Str) { @saved.change(it => it.other_letters = text) }

pub fn add_missing_letters() {
  characters = copy @missing
  @saved.change(it => it.ask_for(characters))
}

pub fn write_sample(text: Str) { @saved.change(it => it.own_sample = text) }

pub action restore_sample() {
  overlap if running

  no_text: Text? = none
  await replace_with_undo("Your text was replaced.", no_text, text => {
    @saved.change(it => replace(edit it.own_sample, text))
  })
}

pub fn add_move(move: Move) { @saved.change(it => it.add_move(move)) }

pub action put_back_moves() {
  overlap if running

  before = copy @chosen
  await replace_with_undo("The keys were put back.", List<Move>(), own => {
    @saved.change(it => it.swap_moves(before.keyboard, before.method, own))
  })
}

// Returns the choices that were there before.
pub fn swap_all(others: Choices) -> Choices { @saved.change(it => replace(edit it, others)) }

// Returns the lesson that was there before.
pub fn swap_lesson(lesson: Lesson) -> Lesson { @saved.change(it => it.swap_lesson(lesson)) }
