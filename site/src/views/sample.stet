// The sample text, marked with what each character costs and where habit goes wrong.
import ../rules/letters { character_names }
import ../rules/starting { describe }
import ../rules/trial { Cost, Word, trim_end }
import ../rules/typing { text_of }
import ../state/choices { max_sample_size }
import ../state/setup

pub view Sample() {
  var is_editing = false

  <header class="panel-bar">
    <p class="totals">
      <span class="total">
        <b>"{setup.tried.extra_presses()}"</b>
        " extra {if setup.tried.extra_presses() == 1 { "press" } else { "presses" }}"
      </span>
      " "
      <span class="muted">"for {setup.sample.size.with_noun("character", "characters")}"</span>
    </p>
    if setup.chosen.own_sample is not none {
      <button class="ghost small" on.click={setup.restore_sample()}>
        "Use the {setup.chosen.language.label} sample"
      </button>
    }
    <button class="small" on.click={@is_editing = not @is_editing}>
      if @is_editing { "Done" } else { "Edit the text" }
    </button>
  </header>
  if @is_editing { <Editor/> }
  <MissingLetters/>
  if setup.sample.is_empty() {
    <p class="muted">"The sample is empty. Paste in something that you'd really write."</p>
  } else {
    <MarkedText words={setup.tried.words}/>
    <Accidents words={setup.tried.accidents()}/>
  }
}

view Editor() {
  <label>
    <textarea
      autofocus
      spellcheck="false"
      aria-label="Your own text"
      maxlength={max_sample_size}
      value={setup.chosen.sample_text()}
      on.input={setup.write_sample(value)}
    ></textarea>
    <small>
      "Paste a lesson or a message, of up to {max_sample_size.with_commas()} characters."
    </small>
  </label>
}

// The "+1"s come after the text, and each is anchored to its character. Inside the text, a browser
// would take one for a character, which splits a number, and so reverses it in Hebrew or Arabic.
view MarkedText(words: [Word]) {
  <div class="marked">
    <p class="specimen">
      for i, word in words key i { <MarkedWord word={word} index={i}/> }
    </p>
    for i, word in words key i { <Extras word={word} index={i}/> }
  </div>
}

// A browser with no anchor positioning can't place the "+1"s, so there sample.css hides them, and
// draws each character's `data-extra` in their place.
view MarkedWord(word: Word, index: Int) {
  <span class="word" class.accident={word.is_accident()}>
    for i, cost in word.costs key i {
      match cost.extra_presses {
        some(0) => "{cost.character}"
        some(extra) => <span
          class="costly"
          data-extra="+{extra}"
          data-tip={way_text(cost.character)}
          style.anchor-name="--cost-{index}-{i}"
        >
          "{cost.character}"
        </span>
        none => <span class="missing" data-tip="This keyboard can't type it">
          "{cost.character}"
        </span>
      }
    }
  </span>
}

view Extras(word: Word, index: Int) {
  extras = List.filled_by(word.costs.size, i => (i, word.costs[i].extra_presses else 0))

  for (i, extra) in extras.filter(((_, presses)) => presses > 0) key i {
    <span class="extra" data-label="+{extra}" style.position-anchor="--cost-{index}-{i}"></span>
  }
}

fn way_text(character: Char) -> Text? {
  setup.current.chart.way_to(character).map(way => describe(setup.start, way))
}

view Accidents(words: [Word]) {
  <section class="accidents" aria-label="Accidents">
    if words.is_empty() {
      <h3 class="all-clear">"No accidents"</h3>
      <p class="muted">"Your old habits still type this text correctly."</p>
    } else {
      <h3 class="harm">{words.size.with_noun("accident", "accidents")}</h3>
      <p class="muted">
        "This is what comes out if your fingers type the old characters the old way."
      </p>
      <ul>
        for i, word in words key i {
          <li>
            <bdi>{text_of(trim_end(word.meant()))}</bdi>
            <span class="muted">" → "</span>
            <b><bdi>{text_of(trim_end(word.by_habit))}</bdi></b>
          </li>
        }
      </ul>
    }
  </section>
}

view MissingLetters() {
  if setup.missing.is_empty() { return }
  <div class="missing-letters" role="status">
    <p>
      "This keyboard can't type: "
      <b>{character_names(setup.missing)}</b>
    </p>
    if setup.can_add_missing {
      <button class="small" on.click={setup.add_missing_letters()}>"Add them"</button>
    }
  </div>
}
