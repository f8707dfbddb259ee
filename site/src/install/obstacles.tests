import ../catalog/keyboards { Keyboard }
import ../catalog/languages { Language }
import ../methods/design { Method }
import ../rules/chart { Chart }
import ../rules/keys { Stroke }
import ../rules/typing { text_of }
import ../testing/fixtures { Picks, chart_for, design_for }
import ./helpers { added_on_shared_bases, made_awkwardly, made_for }
import ./names { Name }

fn listed(obstacles: [Obstacle]) -> List<Text> {
  obstacles.map(obstacle => "{obstacle.cause.name}: {text_of(obstacle.characters)}")
}

fn in_the_way(made: Design) -> List<Text> {
  if judge_for_windows(made) is :blocked(obstacles) { listed(obstacles) } else { [] }
}

fn in_the_way_of(keyboard: Keyboard, letters: Str, method: Method) -> List<Text> {
  in_the_way(design_for(keyboard, letters, method))
}

test "Windows has no file for three strokes, or for a character above U+FFFF" {
  expect in_the_way_of(:us, "éñšß", :compose) == ["three_strokes: šŠß"]
  expect in_the_way_of(:us, "éß", :compose) == []
  expect in_the_way_of(:us, "é𐐨", each(Method.held, :dead_keys, :own_keys)) == ["above_ffff: 𐐨𐐀"]
  expect in_the_way_of(:us, "é😀", :compose) == ["three_strokes: 😀", "above_ffff: 😀"]
  expect in_the_way_of(:us, "\u{fffd}", :held) == []
}

test "Windows has no file for a sequence that ends with an empty stroke" {
  expect in_the_way_of(:german, "µ", each(Method.dead_keys, :compose)) == ["unknown_ending: Μ"]
  expect in_the_way_of(:german, "µ", :held) == []
}

// No method does this today, so the keymap is made by hand.
test "Windows has no file if two strokes with one character end different sequences" {
  var layout = chart_for(:turkish, "", :held).layout
  circumflex = Stroke { key: :digit_3, shift: true }
  layout.add('«', [circumflex, Stroke { key: :left_extra }])
  layout.add('‹', [circumflex, Stroke { key: :backquote, alt_gr: true }])
  expect in_the_way(Design { chart: Chart(layout, []), placements: [] }) == ["unknown_ending: ‹"]
}

fn expect_only_three_strokes(keyboard: Keyboard, letters: Str, method: Method) {
  made = design_for(keyboard, letters, method)
  sharing = text_of(added_on_shared_bases(made.chart))
  is_stopped = method == :compose and not sharing.is_empty()
  expect in_the_way(made).join("") == if is_stopped { "three_strokes: {sharing}" } else { "" }
}

test "with no pasted letters or moved keys, only three strokes stop a file" {
  set_time_limit(120s)
  (keyboard, method) = (each(Keyboard.all), each(Method.all))
  for language in Language.all {
    expect_only_three_strokes(keyboard, language.letters, method)
  }
}

test "leaving letters out never stops a file for another reason" (name: Name, is_kept: [Bool; 15]) {
  letters = name.language.letters.char_list()
  kept = List.filled_by(letters.size, i => if is_kept[i] { "{letters[i]}" } else { "" })
  expect_only_three_strokes(name.keyboard, kept.join(""), name.method)
}

test "with any letters and moved keys, a file is refused for just the listed reasons" (
  name: Name,
  picks: Picks,
  moved_to: List<Stroke>,
) {
  made = made_awkwardly(name, picks, moved_to)
  keymap = made.chart.layout.keymap
  var expected = List<Text>()
  for cause in Cause.all {
    stopped = keymap.bindings.filter(binding => match cause {
      :three_strokes => binding.strokes.size == 3
      :above_ffff => "{binding.character}".size == 4
      :unknown_ending => binding.strokes.size == 2 and keymap.is_free(binding.strokes[1..])
    })

    characters = text_of(stopped.map(binding => binding.character))
    if not characters.is_empty() { expected.push("{cause.name}: {characters}") }
  }

  expect in_the_way(made) == expected
}
