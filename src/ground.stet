// Draws a strip of marks that slides back under a loop, as the ground would in its shot.
import markup
import vectors { vec2 }
import ./recording { Point }

const height = 30.0

// The least distance between marks, in pixels.
const column_spacing = 36.0
const row_spacing = 12.0

// At less than this many pixels in a cycle, the marks wouldn't be seen to move in hours.
const least_slide = 1e-4

const style: Html = embed "ground_style.html"

// How the marks move in one direction. In so many `cycles` they go a `distance` that's a whole
// number of spacings, so they can start again without a jump. They're still if `cycles` is 0.
data Slide { cycles: Int, distance: F64, spacing: F64 }

fn Slide.new(per_cycle: F64, frame_count: Size, least_spacing: F64) -> Slide {
  if per_cycle.abs() < least_slide {
    return Slide { cycles: 0, distance: 0.0, spacing: least_spacing }
  }

  cycles = (least_spacing / per_cycle.abs()).ceil().to_int() else panic("the travel is finite")
  distance = per_cycle * F64(cycles)

  // Marks that are under three steps apart would seem to stand still or go forward, as spokes do.
  spaces = min((distance.abs() / least_spacing).floor(), F64(cycles * frame_count / 3))
  Slide { cycles, distance, spacing: distance.abs() / max(spaces, 1.0) }
}

// The first and last places that need a mark, for `extent` to be covered all through the slide.
fn Slide.reach(self, extent: F64) -> (F64, F64) {
  (min(-@distance, 0.0), extent + max(-@distance, 0.0))
}

// Slides the marks along an axis, by a step in each of the loop's frames, so that a planted foot
// keeps to its mark.
fn Slide.carry(self, marks: Html, axis: Point, frame_count: Size, seconds: F64) -> Html {
  if @cycles == 0 { return copy marks }
  end = axis * @distance
  """
    <g class="sliding" style="--slide:{end.x}px,{end.y}px;animation-duration:{seconds * F64(@cycles)}s;animation-timing-function:steps({@cycles * frame_count})">{marks}</g>
    """
}

// The strip, whose top left is at `corner`. `travel` is the shot's in one cycle, in pixels.
pub fn draw(corner: Point, width: F64, travel: Point, frame_count: Size, seconds: F64) -> Html {
  across = Slide(-travel.x, frame_count, column_spacing)
  down = Slide(-travel.y, frame_count, row_spacing)
  (left, right) = across.reach(width)
  (top, bottom) = down.reach(height)

  // Each column of marks is one dashed line.
  last = ((right - left) / across.spacing).ceil().to_int() else panic("the travel is finite")
  columns = List.filled_by(last + 1, at => "M{left + across.spacing * F64(at)} {top}V{bottom}")
  marks: Html = """
    <path class="ground" stroke-dasharray="{down.spacing / 2.0}" d="{columns.join("")}"/>
    """
  sinking = down.carry(marks, vec2(0.0, 1.0), frame_count, seconds)
  """
    {style}<svg x="{corner.x}" y="{corner.y}" width="{width}" height="{height}">
    {across.carry(sinking, vec2(1.0, 0.0), frame_count, seconds)}
    </svg>

    """
}
