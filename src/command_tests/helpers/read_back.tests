// Reads back what the command printed, saved and drew.
import vectors { vec2 }
import /src/pose { Pose }
import /src/recording { Point }
import /src/skeleton { Skeleton }
import ./tool { contents }

pub fn number(text: Str) -> F64 {
  text.trim_suffix("%").to_float() else panic("{text} isn't a number")
}

pub fn whole_number(text: Str) -> Int { text.to_int() else panic("{text} isn't a whole number") }

// After each `marker` in the picture, the next text that's between `opening` and `closing`.
pub fn tag_texts(svg: Str, marker: Str, opening: Str, closing: Str) -> List<Text> {
  svg.split_text(marker)
    .list()[1..]
    .map(rest => "{(rest.cut_text(opening).1 else "").cut_text(closing).0}")
}

pub const far_heading = "Bones traced far from their length in the loop, which may snap there"

pub fn reported_travel(report: Str) -> Point {
  vec2(
    number(tag_texts(report, "traveling", "x ", ",")[0]),
    number(tag_texts(report, "traveling", "y ", " ")[0]),
  )
}

pub fn row_numbers(name: Str) -> List<Int> {
  contents(name).lines()[1..].map(line => whole_number(line.cut(',').0))
}

pub fn filled_cells(name: Str) -> List<Text> {
  contents(name).lines()[1..].map(line => "{line.cut_last(',').1 else ""}")
}

pub fn saved_poses(name: Str, figure: Skeleton) -> List<Pose> {
  saved = recording.parse(contents(name), figure)
  List.filled_by(saved.frame_count, at => saved.tracks.filter_map(track => track[at]))
}

// How far the joints are from their average places, in a loop that's been saved.
pub fn saved_movement(name: Str, figure: Skeleton) -> F64 {
  shapes = saved_poses(name, figure).map(whole => pose.centered(whole))
  mean = List.filled_by(figure.joints.size, joint => pose.center(shapes.map(shape => shape[joint])))
  shapes.map(shape => pose.distance(shape, mean)).sum() / F64(shapes.size)
}

// The step across a loop's seam, as a share of its average step.
pub fn seam_step(poses: [Pose]) -> F64 {
  steps = List.filled_by(poses.size, at => {
    pose.shape_distance(poses[at], poses[(at + 1) % poses.size])
  })

  steps[steps.size - 1] / (steps.sum() / F64(steps.size))
}

pub fn saved_seam_step(name: Str, figure: Skeleton) -> F64 { seam_step(saved_poses(name, figure)) }

fn read_point(text: Str) -> Point {
  (x, y) = text.cut(' ')
  vec2(number(x), number(y else ""))
}

// The two ends of each line in the picture's paths of this class, for each frame of the raw panel
// and then of the repaired one. A joint is a line of no length.
pub fn drawn_lines(svg: Str, class: Str) -> List<List<(Point, Point)>> {
  tag_texts(svg, "class=\"{class}\"", `d="M`, `"`).map(path => path.split('M').map(line => {
    (from, to) = line.cut('L')
    (read_point(from), read_point(to else ""))
  }))
}

pub fn drawn_poses(svg: Str) -> List<Pose> {
  drawn_lines(svg, "joints").map(dots => dots.map(dot => dot.0))
}

// Where the rings are that mark filled points, in each of those frames.
pub fn drawn_rings(svg: Str) -> List<List<Point>> {
  svg.split_text(`class="joints"`).list()[1..].map(rest => {
    tag_texts(rest.cut_text("</g>").0, "<circle", `cx="`, `" r=`)
      .map(ring => read_point(ring.replace(`" cy="`, " ")))
  })
}
