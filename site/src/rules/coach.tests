import ../catalog/keyboards { Keyboard }
import ../catalog/languages { Language }
import ../methods/design { Method }
import ../testing/fixtures { chart_for }

fn french_chart(keyboard: Keyboard, method: Method) -> Chart {
  chart_for(keyboard, Language.french.letters, method)
}

test "after any fumbling, the hints lead to the goal" (
  keyboard: Keyboard,
  method: Method,
  fumbles: List<Stroke>,
) {
  key_chart = french_chart(keyboard, method)
  goal = "C'est l'Été, \"Zoë\" ^ ça\nva".char_list()
  var so_far = Typing {}
  so_far.press_all(key_chart.layout.keymap, fumbles)

  for _ in 0..fumbles.size + goal.size * 3 {
    match next_hint(key_chart, goal, so_far) {
      :press(_, stroke) => so_far.press(key_chart.layout.keymap, stroke)
      :backspace => so_far.backspace()
      :finished => break
    }
  }

  expect so_far == Typing { characters: goal }
}

test "a character's second way can be finished too" {
  so_far = Typing { waiting: [Stroke { key: :bracket_left }] }
  expect next_hint(french_chart(:french, :held), ['^'], so_far)
    is :press(_, Stroke { key: :space, .. })
}

test "a dead key that's left waiting has to be called off" {
  so_far = Typing { characters: ['a'], waiting: [Stroke { key: :quote }] }
  expect next_hint(french_chart(:us, :dead_keys), each(['a'][..], ['a', 'b'][..]), so_far)
    == :backspace
}
