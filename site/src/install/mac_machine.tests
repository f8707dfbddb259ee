import ../methods/design { Method }
import ../rules/starting { describe }
import ../rules/typing { text_of }
import ../testing/fixtures { chart_for }

// What's written for a stroke on a US keyboard that has é, à and á.
fn written_for(method: Method, stroke: Stroke) -> List<Text> {
  layout = chart_for(:us, "éàá", method).layout
  action = Machine(layout).actions.first_where(action => action.stroke == stroke)
    else panic("every stroke has an action")
  action.whens.map(when => {
    next = describe(layout.start, when.effect.waiting)
    "{describe(layout.start, when.state)}: {when.effect.text()}{next}"
  })
}

test "a letter's action lists only the states that it goes on from" {
  expect written_for(:dead_keys, Stroke { key: :e }) == ["': é"]
  expect written_for(:compose, Stroke { key: :e }) == ["`: é"]
  expect written_for(:compose, Stroke { key: :a }) == ["` then `: à", "` then ': á"]
  expect written_for(each(Method.all), Stroke { key: :t }) == []
}

test "a dead key and an empty stroke say how they give up each sequence" {
  expect written_for(:dead_keys, Stroke { key: :quote }) == ["`: `'", "': ''"]
  expect written_for(:dead_keys, Stroke { key: :t, alt_gr: true }) == ["`: `", "': '"]
}

test "a state's terminator has the signs of all its strokes" {
  machine = Machine(chart_for(:us, "éàá", :compose).layout)
  expect machine.terminators.map(ending => text_of(ending.characters)) == ["`", "``", "`'"]
}
