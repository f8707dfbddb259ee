// The third step: the four methods side by side, each with what it would cost.
import ../methods/outcome { Outcome }
import ../state/setup
import ./strokes { Disturbed, Strokes }

pub view MethodPicker() {
  <section class="step">
    <h2 id="method-title">"How to type them"</h2>
    <div class="methods" role="radiogroup" aria-labelledby="method-title">
      for option in setup.outcomes key option.method { <MethodCard option={option}/> }
    </div>
    <p class="footnote">"{setup.method.summary} The figures are for the sample text."</p>
  </section>
}

view MethodCard(option: Outcome) {
  <label class="method" data-method={option.method.name}>
    <input
      type="radio"
      name="method"
      aria-label={option.method.label}
      aria-describedby="about-{option.method.name}"
      checked={setup.method == option.method}
      on.change={setup.choose_method(option.method)}
    />
    <span class="about" id="about-{option.method.name}">
      <span class="method-title">
        <strong>{option.method.label}</strong>
        if option.example() is some(example) {
          <span class="example">
            <Strokes sequence={example.strokes}/>
            " → "
            <b>"{example.character}"</b>
          </span>
        }
      </span>
      <Disturbed characters={option.disturbed()}/>
      <Figures option={option}/>
    </span>
  </label>
}

pub view Figures(option: Outcome) {
  accidents = option.tried.accidents().size
  unplaced = option.made.chart.unplaced().size

  <span class="figures">
    <span>{option.tried.extra_presses().with_noun("extra press", "extra presses")}</span>
    " · "
    <span class.harm={accidents > 0}>{accidents.with_noun("accident", "accidents")}</span>
    if unplaced > 0 {
      " · "
      <span class="harm">"no room for {unplaced.with_noun("character", "characters")}"</span>
    }
  </span>
}
