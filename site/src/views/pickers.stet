// The first two steps: the keyboard that the student has, and the letters that they need.
import ../catalog/keyboards { Keyboard }
import ../catalog/languages { Language }
import ../state/setup

pub view KeyboardPicker() {
  <section class="step">
    <h2><label for="keyboard">"Your keyboard"</label></h2>
    <select id="keyboard" value={setup.keyboard} on.change={setup.choose_keyboard(value)}>
      for choice in Keyboard.all {
        <option value={choice.name}>{choice.label}</option>
      }
    </select>
  </section>
}

pub view LetterPicker() {
  <section class="step">
    <h2><label for="language">"Letters you need"</label></h2>
    <select id="language" value={setup.chosen.language} on.change={setup.choose_language(value)}>
      for choice in Language.all {
        <option value={choice.name}>{choice.label}</option>
      }
    </select>
  </section>
}
