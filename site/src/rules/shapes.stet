// Where the keys that type characters lie on a keyboard.
import ./keys { Key, Stroke, enter_key, space_bar }

// ANSI is the American shape. ISO has a tall Enter and one more key, and Brazil's ABNT has two
// more.
pub type Shape = ansi | iso | abnt

// Columns are counted in quarters of a key, since the rows are staggered by quarters.
const key_width = 4

pub data Place { key: Key, row: Int, column: Int, width: Int = key_width }

const digit_row: List<Key> = [
  :backquote, :digit_1, :digit_2, :digit_3, :digit_4, :digit_5, :digit_6, :digit_7, :digit_8,
  :digit_9, :digit_0, :minus, :equal,
]

const top_row: List<Key> = [:q, :w, :e, :r, :t, :y, :u, :i, :o, :p, :bracket_left, :bracket_right]
const home_row: List<Key> = [:a, :s, :d, :f, :g, :h, :j, :k, :l, :semicolon, :quote]
const bottom_row: List<Key> = [:z, :x, :c, :v, :b, :n, :m, :comma, :period, :slash]

// These are worked out at build time, since each new binding is checked against them.
const places_by_shape = Shape.all.map(lay_out)
const keys_by_shape = places_by_shape.map(places => places.map(place => place.key))

// In reading order. The space bar and Enter are left out, since they never change.
pub fn Shape.places(self) -> [Place] { places_by_shape[Int(self)] }

fn lay_out(shape: Shape) -> List<Place> {
  is_ansi = shape == :ansi
  var places = row_of(digit_row, 0, 0) + row_of(top_row, 1, 6)
  if is_ansi {
    places.push(Place { key: :backslash, row: 1, column: 54, width: 6 })
  }

  // Without the backslash, the last key of that row widens to meet the tall Enter.
  if not is_ansi { places[places.size - 1].width += 1 }
  places.append(row_of(home_row, 2, 7))
  if not is_ansi {
    places.push(Place { key: :backslash, row: 2, column: 51 })
    places.push(Place { key: :left_extra, row: 3, column: 5 })
  }

  places.append(row_of(bottom_row, 3, 9))
  if shape == :abnt { places.push(Place { key: :right_extra, row: 3, column: 49 }) }
  places
}

fn row_of(keys: [Key], row: Int, first_column: Int) -> List<Place> {
  List.filled_by(keys.size, i => Place { key: keys[i], row, column: first_column + i * key_width })
}

pub fn Shape.keys(self) -> [Key] {
  claim result == @places().map(place => place.key)

  keys_by_shape[Int(self)]
}

pub fn Shape.has(self, key: Key) -> Bool { @keys().has(key) }

// Whether a student could make this stroke on such a keyboard.
pub fn Shape.can_make(self, stroke: Stroke) -> Bool {
  // Its key is drawn, and the practice box doesn't drop its modifiers.
  claim if result {
    stroke.key is :space | :enter or @places().any(place => place.key == stroke.key)
  }

  claim if result {
    stroke.key.pressed_with(stroke.shift, stroke.alt_gr) == stroke
  }

  stroke == space_bar or stroke == enter_key or @has(stroke.key)
}

// Every stroke that can be made, a layer at a time, and then Enter and Space.
pub fn Shape.strokes(self) -> List<Stroke> {
  claim every stroke: Stroke { result.has(stroke) == @can_make(stroke) }

  keys = @keys()
  layer_of(keys, false, false)
    + layer_of(keys, true, false)
    + layer_of(keys, false, true)
    + layer_of(keys, true, true)
    + [enter_key, space_bar]
}

fn layer_of(keys: [Key], shift: Bool, alt_gr: Bool) -> List<Stroke> {
  claim every stroke: Stroke {
    result.has(stroke)
      == (keys.has(stroke.key) and stroke.shift == shift and stroke.alt_gr == alt_gr)
  }

  keys.map(key => Stroke { key, shift, alt_gr })
}

pub fn Shape.can_make_all(self, strokes: [Stroke]) -> Bool {
  strokes.all(stroke => @can_make(stroke))
}

// All of the keys, starting with `center` and working outward.
pub fn Shape.keys_around(self, center: Key) -> List<Key> {
  claim every key in result { @has(key) }
  claim every key in @keys() { result.has(key) }

  places = @places()
  from = places.first_where(place => place.key == center) else return @keys()
  nearest_first = places.sorted_by(place => squared_distance(from, place))
  prove every place in nearest_first { places.has(place) and @has(place.key) }
  keys = nearest_first.map(place => place.key)
  prove every place in nearest_first { keys.has(place.key) }
  prove every i in 0..places.size { nearest_first.has(places[i]) and keys.has(@keys()[i]) }
  keys
}

fn squared_distance(a: Place, b: Place) -> Int {
  (a.column - b.column).pow(2) + ((a.row - b.row) * key_width).pow(2)
}

expect Shape.all.map(shape => shape.keys().size) == [47, 48, 49]
expect Shape.ansi.strokes().size == 47 * 4 + 2
expect Shape.ansi.keys_around(:e)[..5] == [Key.e, :w, :r, :d, :digit_3]
