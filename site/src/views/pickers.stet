// The first two steps: the keyboard that the student has, and the letters that they need.
import ../catalog/keyboards { Keyboard }
import ../catalog/languages { Language }
import ../rules/letters { Letter, character_names, letters_in, refused_in }
import ../state/choices { max_other_letters }
import ../state/setup

pub view KeyboardPicker() {
  <section class="step">
    <h2><label for="keyboard">"Your keyboard"</label></h2>
    <select id="keyboard" value={setup.keyboard} on.change={setup.choose_keyboard(value)}>
      for choice in Keyboard.all {
        <option value={choice.name}>{choice.label}</option>
      }
    </select>
  </section>
}

pub view LetterPicker() {
  <section class="step">
    <h2><label for="language">"Letters you need"</label></h2>
    <select id="language" value={setup.chosen.language} on.change={setup.choose_language(value)}>
      for choice in Language.all {
        <option value={choice.name}>{choice.label}</option>
      }
    </select>
    <div class="letters" role="group" aria-label="{setup.chosen.language.label} letters">
      for letter in letters_in(setup.chosen.language.letters) key letter.small {
        <LetterToggle letter={letter}/>
      }
    </div>
    <input
      aria-label="Other letters"
      placeholder="Paste any others, such as € or ø"
      autocomplete="off"
      spellcheck="false"
      value={setup.chosen.other_letters}
      on.input={setup.write_other_letters(value)}
    />
    refused = refused_in(setup.chosen.other_letters)
    if not refused.is_empty() {
      <p class="footnote harm refused" role="status">
        "A separate mark or an invisible character can't have a key: "
        {character_names(refused)}
      </p>
    }
    if setup.first_over_limit is some(letter) {
      <p class="footnote harm over-limit" role="status">
        "There can be {max_other_letters} other letters, so {letter.spelling()} and any after it are left out."
      </p>
    }
    if not setup.unplaced.is_empty() {
      <p class="footnote harm unplaced" role="status">
        "This method has no room for {character_names(setup.unplaced)}"
      </p>
    }
  </section>
}

view LetterToggle(letter: Letter) {
  is_needed = letter.is_among(setup.needed)

  if is_needed or setup.brief.lacks(letter) {
    <button
      class="plain letter"
      aria-pressed={is_needed}
      data-tip={if is_needed { "Leave out" } else { "Bring back" }}
      on.click={setup.toggle_letter(letter)}
    >
      "{letter.small}"
    </button>
  } else {
    <span class="letter known" data-tip="Your keyboard has this already">"{letter.small}"</span>
  }
}
