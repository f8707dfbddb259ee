import ../catalog/keyboards { Keyboard }
import ./starting { starting_keymap }

test "only a new character can be reassigned, and only to strokes that the keyboard has" {
  var layout = Layout(:ansi, starting_keymap(Keyboard.us))
  (free, absent) = (Stroke { key: :e, alt_gr: true }, Stroke { key: :left_extra })
  expect not layout.reassign([Binding { strokes: [free], character: 'e' }])
  expect not layout.reassign([Binding { strokes: [absent], character: 'é' }])
  expect layout.keymap == layout.start
  expect layout.reassign([Binding { strokes: [free], character: 'é' }])
  expect layout.keymap.way_to('é') == [free]
}
