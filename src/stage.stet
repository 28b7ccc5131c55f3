// Draws the raw and repaired loops side by side, playing in step.
import markup
import vectors { vec2 }
import ./ground
import ./pose { Bounds, Pose }
import ./recording { Point }
import ./repair
import ./report { Report }

pub type FrameRate = F64 where 0.001 <= it < F64.infinity(), "must be at least 0.001"

pub const width = 1000.0
pub const height = 500.0
const gutter = 20.0
const panel_width = (width - gutter) / 2.0

// The part of a panel that the figure moves in.
const figure_top = 56.0
const figure_width = panel_width - 50.0
const figure_height = 300.0
const overhang = 15.0  // How far outside that part a stray point is drawn.

const chart_bottom = height - 32.0
const chart_height = 56.0

table Side | title: Str      | style: Str | left: F64 {
  raw      | "Raw cut"       | "raw"      | 0.0
  repaired | "Repaired loop" | "repaired" | panel_width + gutter
}

fn Side.poses(self, report: Report) -> [Pose] {
  match self {
    :raw => report.cycle.raw
    :repaired => report.poses()
  }
}

fn Side.first_number(self, report: Report) -> Int {
  match self {
    :raw => report.frame_number(report.cut().start)
    :repaired => report.first_number()
  }
}

// Both panels share one view and one scale for their charts, so that they can be compared.
data View { middle: Point, scale: F64, largest_jolt: F64 }

// A slip can be any distance off, so the view leaves out raw points that are far from the loop.
fn View.of(report: Report) -> View {
  // A loop that's retimed to a few frames may leave out poses that the raw cut shows.
  repaired = (report.cycle.repaired + (report.retimed else [])).flat_map(whole => whole)
  around_loop = Bounds.around(repaired)
  near = report.cycle.raw
    .flat_map(whole => whole)
    .filter(point => around_loop.distance_to(point) <= report.study.motion.figure_size())
  bounds = Bounds.around(repaired + near)
  jolts = repair.jolts(report.cycle.raw) + repair.jolts(report.poses())
  View {
    middle: bounds.low.mix(bounds.high, 0.5),
    scale: 1.0 / max(bounds.extent().x / figure_width, bounds.extent().y / figure_height),
    largest_jolt: jolts.max_by(jolt => jolt) else panic("a loop has frames"),
  }
}

// A point that's out of view is drawn at the edge, in its own direction.
fn View.place(self, point: Point) -> Point {
  offset = (point - @middle) * @scale
  edge = vec2(figure_width / 2.0 + overhang, figure_height / 2.0 + overhang)
  beyond = offset.over(edge).max_abs_component()
  offset / max(beyond, 1.0) + vec2(panel_width / 2.0, figure_top + figure_height / 2.0)
}

// A length in the picture, to a precision that the eye can't beat.
pub fn px(length: F64) -> F64 { length.round_to(2) }

fn path_through(points: [Point]) -> Text {
  "M" + points.map(point => "{px(point.x)} {px(point.y)}").join("L")
}

// The track of each limb's tip, with its step across the seam picked out.
fn trails(report: Report, poses: [Pose]) -> List<Html> {
  var drawn = List<Html>()
  for joint in 0..report.skeleton.joints.size {
    if not report.skeleton.is_tip(joint) { continue }
    track = poses.map(whole => whole[joint])
    drawn.push("""
      <path class="trail" d="{path_through(track)}"/>
      <path class="seam" d="{path_through([track[track.size - 1], track[0]])}"/>
      """)
  }

  drawn
}

fn frame_group(report: Report, side: Side, whole: [Point], at: Int) -> Html {
  bones = report.skeleton.bones.map(bone => path_through([whole[bone.parent], whole[bone.child]]))
  joints = whole.map(point => path_through([point, point]))
  var rings = List<Html>()
  for joint, point in whole {
    if not report.shows_filled(at, side.poses(report).size, joint) { continue }
    rings.push("""
      <circle class="filled" cx="{px(point.x)}" cy="{px(point.y)}" r="8"/>
      """)
  }

  """
    <g transform="translate({F64(at) * panel_width} 0)">
    <path class="bones" d="{bones.join("")}"/><path class="joints" d="{joints.join("")}"/>{rings}
    <text class="note end" x="{panel_width - 20.0}" y="32">frame {side.first_number(report) + at}</text>
    </g>

    """
}

// The frames lie side by side, like a strip of film that's pulled past a window. So a viewer that
// can't animate shows the first frame.
fn film(report: Report, side: Side, poses: [Pose], seconds: F64) -> Html {
  frames = List.filled_by(poses.size, at => frame_group(report, side, poses[at], at))
  """
    <svg width="{panel_width}" height="{height}">
    <g class="film" style="--pull:{-F64(poses.size) * panel_width}px;animation-duration:{seconds}s;animation-timing-function:steps({poses.size})">
    {frames}</g>
    </svg>
    """
}

// One bar for each frame, turned so that the seam is in the middle.
fn jolt_chart(report: Report, side: Side, view: View) -> Html {
  jolts = repair.jolts(side.poses(report))
  pitch = (panel_width - 40.0) / F64(jolts.size)
  var bars = List<Html>()
  for at, jolt in jolts {
    left = 20.0 + pitch * F64((at + jolts.size / 2) % jolts.size)
    size = chart_height * jolt / view.largest_jolt

    // A jump is felt twice, as the joints leap and as they slow again.
    style = if at < 2 { "bar at-seam" } else { "bar" }
    bars.push("""
      <rect class="{style}" x="{px(left + 0.1 * pitch)}" y="{px(chart_bottom - size)}" width="{px(0.8 * pitch)}" height="{px(size)}"/>
      """)
  }

  at_seam = report.share_of_size(max(jolts[0], jolts[1]))
  elsewhere =
    report.share_of_size(jolts[2..].max_by(jolt => jolt) else panic("a loop has 3 frames"))
  """
    <text class="note" x="20" y="{chart_bottom - chart_height - 12.0}">Jolt in each frame: {at_seam} at the seam, and up to {elsewhere} elsewhere</text>
    {bars}
    <text class="note middle" x="{px(20.0 + pitch * F64(jolts.size / 2 + 1))}" y="{chart_bottom + 18.0}">seam</text>
    """
}

// With a shot, there's ground under the lowest point that the repaired loop reaches.
fn ground_under(report: Report, side: Side, view: View, seconds: F64) -> Html {
  (:repaired, some(shot)) = (side, report.shot) else return ""
  travel = shot.travel * view.scale
  lowest = view.place(Bounds.around(report.poses().flat_map(whole => whole)).high).y
  ground.draw(vec2(1.0, px(lowest)), panel_width - 2.0, travel, report.poses().size, seconds)
}

fn panel(report: Report, side: Side, view: View, seconds: F64) -> Html {
  poses = side.poses(report).map(whole => whole.map(point => view.place(point)))
  """
    <g class="{side.style}" transform="translate({side.left} 0)">
    <rect class="panel" width="{panel_width}" height="{height}" rx="10"/>
    <text class="heading tinted" x="20" y="32">{side.title}</text>
    {ground_under(report, side, view, seconds)}{trails(report, poses)}
    {film(report, side, poses, seconds)}
    {jolt_chart(report, side, view)}
    </g>

    """
}

pub fn draw(report: Report, frame_rate: FrameRate) -> List<Html> {
  view = View.of(report)
  seconds = F64(report.poses().size) / frame_rate
  Side.all.map(side => panel(report, side, view, seconds))
}
