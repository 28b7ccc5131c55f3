// The traced joints, and the CSV file that holds them.
import csv
import vectors { Vec2, vec2 }
import ./skeleton { Skeleton }
import ./table_file { Mistake, Row }

// As in a video frame, y grows downward.
pub type Point = Vec2<F64>

// One joint's position in each frame, which is none where it wasn't traced.
pub type Track = List<Point?>

// Distances are squared and added up, which mustn't overflow a float.
const max_coordinate = 1e100

// There's a track for each of the skeleton's joints, in the skeleton's order. The program counts
// frames from 0, and adds `first_frame` whenever it shows one.
pub data Recording { first_frame: Int, frame_count: Size, tracks: List<Track> }
  where tracks.size > 0, every track in tracks { track.size == frame_count }

data Columns { x: Size, y: Size }

fn find_column(header: Row, name: Str) -> Size {
  if header.cells.count(cell => cell == name) > 1 {
    fail header.mistake("there's more than one column called {name}")
  }

  header.cells.find(name) else fail header.mistake("there's no column called {name}")
}

// Other columns are ignored, but a joint with no bone would silently vanish from the loop.
fn joint_columns(header: Row, skeleton: Skeleton) -> List<Columns> {
  for name in header.cells {
    if name.strip_suffix("_x") is some(joint) and not skeleton.joints.has(joint) {
      fail header.mistake("no bone reaches the joint {joint}")
    }
  }

  var columns = List<Columns>()
  for joint in skeleton.joints {
    x = find_column(header, "{joint}_x")
    y = find_column(header, "{joint}_y")
    columns.push(Columns { x, y })
  }

  columns
}

fn parse_coordinate(header: Row, row: Row, column: Size) -> F64? {
  cell = row.cells[column]
  if cell.is_empty() or cell.equals_no_case_ascii("nan") { return none }
  value = cell.to_float() else fail row.mistake("{header.cells[column]} isn't a number")
  if value.abs() > max_coordinate { fail row.mistake("{header.cells[column]} is beyond ±1e100") }
  value
}

// A point that has only one of its coordinates counts as missing.
fn parse_point(header: Row, row: Row, columns: Columns) -> Point? {
  x = parse_coordinate(header, row, columns.x)
  y = parse_coordinate(header, row, columns.y)
  vec2(try x, try y)
}

pub fn parse(text: Str, skeleton: Skeleton) -> Recording {
  rows = table_file.rows(text)
  if rows.size < 2 {
    fail Mistake { line: none, message: "expected a header and some frames" }
  }

  header = rows[0]
  frame_column = find_column(header, "frame")
  columns = joint_columns(header, skeleton)

  var numbers = List<Int>(), tracks = List.filled(columns.size, Track())
  for row in rows[1..] {
    if row.cells.size != header.cells.size {
      fail row.mistake("expected {header.cells.size} cells, but found {row.cells.size}")
    }

    number = row.cells[frame_column].to_int() else fail row.mistake("frame isn't a whole number")
    if numbers.last() is some(previous) and previous.checked_add(1) != number {
      fail row.mistake("frame {number} follows {previous}, but each frame needs a row, in order")
    }

    numbers.push(number)
    for joint, edit track in tracks { track.push(parse_point(header, row, columns[joint])) }
  }

  Recording { first_frame: numbers[0], frame_count: numbers.size, tracks }
}

// Begins a file that `parse` can read. The caller may add columns, and ends the row.
pub fn write_header(edit out: csv.Writer, skeleton: Skeleton) {
  out.write_cell("frame")
  for joint in skeleton.joints {
    out.write_cell("{joint}_x")
    out.write_cell("{joint}_y")
  }
}

// Every digit is kept, since the units may be pixels, or fractions of the picture's width.
pub fn write_point(edit out: csv.Writer, point: Point) {
  out.write_cell(point.x.without_exponent())
  out.write_cell(point.y.without_exponent())
}

pub fn Recording.to_csv(self, skeleton: Skeleton) -> Text {
  var out = csv.Writer.for_programs(',', line_ending: :lf)
  write_header(edit out, skeleton)
  for frame in 0..@frame_count {
    out.end_row()
    out.write_cell("{@first_frame + frame}")
    for track in @tracks {
      if track[frame] is some(point) {
        write_point(edit out, point)
      } else {
        out.write_cell("")
        out.write_cell("")
      }
    }
  }

  out.take_text()
}
