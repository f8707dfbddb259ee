// The student's choices, and the keyboard that follows from them.
import ../catalog/keyboards { Keyboard }
import ../catalog/languages { Language }
import ../methods/design { Brief, Method }
import ../rules/starting { starting_keymap }
import ./choices { Choices }

pub var chosen = Choices {}

pub live keyboard = @chosen.keyboard
pub live method = @chosen.method
pub live start = starting_keymap(@keyboard)
pub live brief = Brief { start: @start, shape: @keyboard.shape, letters: @chosen.wanted_letters() }
pub live current = design.design(@brief, @method, [])

pub fn choose_keyboard(choice: Keyboard) { @chosen.keyboard = choice }

pub fn choose_language(choice: Language) { @chosen.language = choice }
