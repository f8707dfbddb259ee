// The Install tab, which offers the keyboard as a layout file, or says why it can't.
import icons { Icon }
import ../install/files { System, takes_right_alt }
import ../install/obstacles { Cause, Obstacle }
import ../state/installing
import ../state/setup
import ./install_steps { MacSteps, WindowsSteps }

pub view Install() {
  live in_the_way = installing.system.obstacles(setup.current)

  <header class="panel-bar">
    <h2 class="layout-name">{installing.name.title()}</h2>
    <div class="segmented" role="group" aria-label="System">
      for choice in System.all {
        <button
          class="small"
          aria-pressed={installing.system == choice}
          on.click={installing.pick(choice)}
        >
          {choice.label}
        </button>
      }
    </div>
  </header>
  if @in_the_way.is_empty() { <Download/> } else { <Refusal in_the_way={@in_the_way}/> }
}

view Download() {
  <div class="download">
    <button class="primary" on.click={installing.download()}>
      <Icon name={icons.download}/>"Download for {installing.system.label}"
    </button>
    <span class="muted file-name">{installing.system.file_name(installing.name)}</span>
  </div>
  if not setup.unplaced.is_empty() {
    <p class="notice harmful keyless">
      "These have no key, so the file doesn't type them: "<Characters characters={setup.unplaced}/>
    </p>
  }
  if installing.system == :mac {
    <p class="notice option-keys">
      "Either Option key is AltGr. The drawn keys replace Apple's own, including its Option signs."
    </p>
  } else if takes_right_alt(setup.current.chart.layout) {
    <p class="notice right-alt">
      "With this layout, the right Alt key becomes AltGr. Use the left one for Alt shortcuts."
    </p>
  }
  match installing.system {
    :windows => <WindowsSteps name={installing.name}/>
    :mac => <MacSteps name={installing.name}/>
  }
}

table reason(cause: Cause) -> Str {
  :three_strokes  => "These take three strokes, and a Windows layout allows only two:"
  :above_ffff     => "These are above U+FFFF in Unicode, which is too high for a Windows layout:"
  :unknown_ending => "These end with a stroke that has no character of its own, which Windows can't follow after a dead key:"
}

table remedy(cause: Cause) -> Str {
  :three_strokes  => "Choose another method."
  :above_ffff     => "Take them out of your other letters."
  :unknown_ending => "Take those letters out, or choose another method."
}

view Refusal(in_the_way: [Obstacle]) {
  live others =
    setup.outcomes.filter(option => installing.system.gets_past(in_the_way, option.made))

  <div class="notice harmful refusal" role="status">
    <h3>"There's no {installing.system.label} file for this keyboard"</h3>
    for obstacle in in_the_way key obstacle.cause {
      <p>
        "{reason(obstacle.cause)} "<Characters characters={obstacle.characters}/>
        " {remedy(obstacle.cause)}"
      </p>
    }
    if not @others.is_empty() {
      labels = @others.map(option => option.method.label.lower_ascii())
      <p>"Another method would work: {labels.join(", or ")}."</p>
    }
  </div>
}

view Characters(characters: [Char]) {
  <bdi class="characters">{characters.map(shown).join(" ")}</bdi>
}

// Few fonts have the characters above U+FFFF, so those are given their numbers too.
fn shown(character: Char) -> Text {
  if character <= '\u{ffff}' { return "{character}" }
  "{character} (U+{u32(character).hex(5).upper_ascii()})"
}
