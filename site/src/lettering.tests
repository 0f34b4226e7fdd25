// A helper that reads the figures off the canvas, by matching their pink dots to rough shapes.
import ./picture { Picture }

const characters = ["+", "0", "1", "2", "3", "4", "5", "6", "7", "8", "9"]

const shape_width = 5

const shapes = [
  "..#.. .###. .##.. .###. .###. ...#. ####. .###. ##### .###. .###.",
  "..#.. #...# #.#.. #...# #...# ..##. #.... #.... ....# #...# #...#",
  "..#.. #...# ..#.. ....# ....# .#.#. ####. #.##. ...#. ##.## #...#",
  "##### #...# ..#.. ...#. ..##. .#.#. #...# ##.## ..#.. .###. .####",
  "..#.. #...# ..#.. .##.. ....# #..#. ....# #...# ..#.. #...# ....#",
  "..#.. #...# ..#.. #.... #...# ##### #...# #...# .#... #...# #...#",
  "..#.. .###. ##### ##### .###. ...#. .###. .###. .#... .###. .###.",
]

// The picture is sampled on a grid of this many meters, whose rows count downward.
const spacing = 0.045

data Dot { column: Int, row: Int }

// The figures behind a ring that's at the height `y`, from the top down. One that has begun to
// fade is no longer pink, so it isn't read.
pub fn figures_behind_ring(picture: Picture, y: F64) -> List<Text> {
  var dots = List<Dot>()
  for row in -32..32 {
    for column in -84..-20 {
      if picture.is_pink(spacing * F64(column), y - spacing * F64(row)) {
        dots.push(Dot { column, row })
      }
    }
  }

  split_at_gaps(dots, dot => dot.row).map(figure => {
    split_at_gaps(figure, dot => dot.column).map(character_of).join("")
  })
}

fn split_at_gaps(dots: [Dot], along: fn(Dot) -> Int) -> List<List<Dot>> {
  var groups = List<List<Dot>>()
  for dot in dots.sorted_by(along) {
    if groups.last()?.last() is some(last) and along(dot) <= along(last) + 1 {
      groups[groups.size - 1].push(dot)
    } else {
      groups.push([dot])
    }
  }

  groups
}

// The character whose shape, stretched over these dots, differs from them in the fewest places.
fn character_of(dots: [Dot]) -> Text {
  (left, width) = span_of(dots.map(dot => dot.column))
  (top, height) = span_of(dots.map(dot => dot.row))
  var differences = List.filled(characters.size, 0)
  for row in 0..height {
    for column in 0..width {
      is_pink = dots.has(Dot { column: left + column, row: top + row })
      line = shapes[cell_of(row, height, shapes.size)]
      for i in 0..characters.size {
        is_in_shape = line[i * (shape_width + 1) + cell_of(column, width, shape_width)] == '#'
        if is_in_shape != is_pink { differences[i] += 1 }
      }
    }
  }

  fewest = differences.min() else panic("there are characters")
  characters[differences.find(fewest) else panic("the least is among them")]
}

// The first of some rows or columns, and how many they cover.
fn span_of(numbers: [Int]) -> (Int, Int) {
  (some(first), some(last)) = (numbers.min(), numbers.max()) else panic("a character has dots")
  (first, last - first + 1)
}

// Which of `cells` equal parts holds the middle of one of `size` dots.
fn cell_of(dot: Int, size: Int, cells: Int) -> Int { (2 * dot + 1) * cells / (2 * size) }
