// Puts a study into words, with the frame numbers and joint names that the animator gave.
import csv
import printf
import unicode
import ./mismatch { Mismatch }
import ./motion { Cut }
import ./pose { Pose }
import ./recording
import ./repair { Loop }
import ./rigid { span_of }
import ./runs { Run }
import ./search { Candidate }
import ./shot { Shot }
import ./skeleton { Skeleton }
import ./study { Study }

// Above this score, the repair changes the motion enough that the animator should be told.
const poor_score = 0.5

// `chosen` is the position, among the ranked cuts, of the one that's repaired.
pub data Report {
  skeleton: Skeleton,
  first_frame: Int,
  study: Study,
  chosen: Size,
  cycle: Loop,
  retimed: List<Pose>?,
  shot: Shot?,
} where chosen < study.ranked.size

pub fn Report.cut(self) -> Cut { @study.ranked[@chosen].cut }

pub fn Report.frame_number(self, frame: Int) -> Int { @first_frame + frame }

// The loop as it's played and saved.
pub fn Report.poses(self) -> [Pose] {
  if @retimed is some(poses) { poses } else { @cycle.repaired }
}

// The number of that loop's first frame. A retimed loop's frames aren't the trace's.
pub fn Report.first_number(self) -> Int {
  if @retimed is none { @frame_number(@cut().start) } else { 1 }
}

// Whether a filled point goes into this frame, when the cut is played in `count` frames. That's one
// in the cut's frame that it's on, or in either of the two that it lies between.
pub fn Report.shows_filled(self, at: Int, count: Int, joint: Int) -> Bool {
  require 0 <= at < count, @cut().length > 0

  // It's any of the cut's frames that's less than a frame away, where the first follows the last.
  claim result == any frame in 0..=@cut().length {
    (frame * count - at * @cut().length).abs() < count
      and @study.patched.is_filled(@cut().start + frame % @cut().length, joint)
  }

  Cut { start, length } = @cut()
  (before, after) = (at * length / count, (at * length).ceil_div(count))
  prove 0 <= before < length and before <= after <= length and before % length == before

  @study.patched.is_filled(start + before, joint)
    or @study.patched.is_filled(start + after % length, joint)
}

// Names the frames from `start` up to, but not including, `end`.
fn Report.frames(self, start: Int, end: Int) -> Text {
  if end == start + 1 { return "{@frame_number(start)}" }
  "{@frame_number(start)} to {@frame_number(end - 1)}"
}

pub fn Report.headline(self) -> Text {
  "Loop of {@cut().length} frames: {@frames(@cut().start, @cut().end())}"
}

pub fn Report.warning(self) -> Text? {
  if @study.ranked[@chosen].score <= poor_score { return none }
  "This stretch repeats poorly, so the repair changes the motion a lot."
}

fn thousandths(value: F64) -> Text {
  text = value.to_fixed(3)
  if text == "-0.000" { "0.000" } else { text }
}

// A line for each thing that was done with the loop after its repair.
pub fn Report.changes(self) -> List<Text> {
  var lines = List<Text>()
  if @retimed is some(poses) { lines.push("Retimed to {poses.size} frames") }
  if @shot is some(Shot { frame_count, travel, .. }) {
    frames = if frame_count == 1 { "1 frame" } else { "{frame_count} frames" }
    distances = "x {thousandths(travel.x)}, y {thousandths(travel.y)}"
    lines.push("Shot of {frames}, traveling {distances} in each cycle")
  }

  lines
}

fn percent(share: F64) -> Text { "{(100.0 * share).to_fixed(1)}%" }

pub fn Report.share_of_size(self, length: F64) -> Text {
  percent(length / @study.motion.figure_size())
}

pub const cut_columns: List<Text> = [
  "Rank", "Frames", "Length", "Mismatch", "Pose", "Velocity", "Movement", "Filled",
]

// The cells under `cut_columns`, for the cut at this position in the ranking.
pub fn Report.cut_row(self, place: Size) -> List<Text> {
  Candidate { cut, movement, score } = @study.ranked[place]
  mismatch = Mismatch.of(@study.motion, cut)
  [
    "{place + 1}",
    @frames(cut.start, cut.end()),
    "{cut.length}",
    percent(score),
    @share_of_size(mismatch.pose),
    @share_of_size(mismatch.velocity),
    @share_of_size(movement),
    "{@study.patched.filled_points().count(point => cut.has(point.frame))}",
  ]
}

// Some of the frames of one joint or bone, each written as a number or a range.
pub data NamedFrames { name: Text, frames: List<Text> }

fn Report.by_joint(self, frames_of: fn(Int) -> List<Text>) -> List<NamedFrames> {
  var listed = List<NamedFrames>()
  for joint, name in @skeleton.joints {
    frames = frames_of(joint)
    if not frames.is_empty() { listed.push(NamedFrames { name, frames }) }
  }

  listed
}

pub fn Report.filled_heading(self) -> Text {
  count = @study.patched.filled_points().size
  if count == 0 { return "No points were filled in" }
  "Filled in {count.with_noun("point", "points")}, by joint and frame (* is in the loop)"
}

pub fn Report.filled(self) -> List<NamedFrames> {
  points = @study.patched.filled_points()
  @by_joint(joint => points.filter(point => point.joint == joint).map(point => {
    mark = if @cut().has(point.frame) { "*" } else { "" }
    "{@frame_number(point.frame)}{mark}"
  }))
}

pub const unfilled_heading = "Gaps left unfilled, which no cut touches"

pub fn Report.unfilled(self) -> List<NamedFrames> {
  @by_joint(joint => @study.patched.lost_runs(joint).map(run => @frames(run.start, run.end)))
}

pub const far_heading = "Bones traced far from their length in the loop, which may snap there"

// Each share is rounded, so that float noise can't take a length that's just on a limit past it.
fn is_far(traced: F64, length: F64, figure_size: F64) -> Bool {
  ((traced - length).abs() / figure_size).round_to(9) > 0.02
    and not (0.5 <= (traced / length).round_to(9) <= 2.0)
}

// The frames of the loop in which the bone, as it was traced or filled, is far from its length.
pub fn Report.far_runs(self, bone: Size) -> List<Run> {
  claim every frame: Int {
    runs.covers(result, frame)
      == (@cut().has(frame)
        and is_far(
          span_of(@skeleton.bones[bone], @study.motion.pose(frame)).length(),
          @cycle.lengths[bone],
          @study.motion.figure_size(),
        ))
  }

  cut = @cut()
  marks = List.filled_by(cut.length, at => {
    traced = span_of(@skeleton.bones[bone], @study.motion.pose(cut.start + at)).length()
    is_far(traced, @cycle.lengths[bone], @study.motion.figure_size())
  })

  runs.of_marked(marks, first: cut.start)
}

// In the order of the bones file.
pub fn Report.far_bones(self) -> List<NamedFrames> {
  bones = @skeleton.bones
  bones.sorted_indexes((one, other) => one.line < other.line).filter_map(bone => {
    frames = @far_runs(bone).map(run => @frames(run.start, run.end))
    if frames.is_empty() { none } else { NamedFrames { name: bones[bone].name, frames } }
  })
}

fn list_lines(listed: [NamedFrames]) -> Text {
  listed
    .map(item => "  {printf.replace_control_chars(item.name)}: {item.frames.join(", ")}\n")
    .join("")
}

pub fn Report.text(self) -> Text {
  var out = "{@headline()}\n"
  if @warning() is some(warning) { out.add("{warning}\n") }
  for line in @changes() { out.add("{line}\n") }

  var rows: List<List<Text>> = [cut_columns]
  for place in 0..@study.ranked.size { rows.push(@cut_row(place)) }
  out.add("\n{unicode.format_table(rows, List.filled(cut_columns.size, unicode.Align.right))}")

  out.add("\n{@filled_heading()}\n{list_lines(@filled())}")
  unfilled = @unfilled()
  if not unfilled.is_empty() { out.add("\n{unfilled_heading}\n{list_lines(unfilled)}") }
  far_bones = @far_bones()
  if not far_bones.is_empty() { out.add("\n{far_heading}\n{list_lines(far_bones)}") }
  out
}

// Rows that go round the loop, in the same form as a trace. The last column names the joints that
// were filled in, with semicolons between them.
fn Report.write_rows(self, first_number: Int, count: Size, pose_at: fn(Size) -> Pose) -> Text {
  length = @poses().size
  var out = csv.Writer.for_programs(',', line_ending: :lf)
  recording.write_header(edit out, @skeleton)
  out.write_cell("filled")
  for at in 0..count {
    out.end_row()
    out.write_cell("{first_number + at}")
    var filled = List<Text>()
    for joint, point in pose_at(at) {
      recording.write_point(edit out, point)
      if @shows_filled(at % length, length, joint) { filled.push(@skeleton.joints[joint]) }
    }

    out.write_cell(filled.join(";"))
  }

  out.take_text()
}

pub fn Report.to_csv(self) -> Text {
  @write_rows(@first_number(), @poses().size, at => copy @poses()[at])
}

pub fn Report.shot_csv(self) -> Text {
  shot = @shot else panic("a shot was asked for")
  @write_rows(1, shot.frame_count, at => shot.pose(@poses(), at))
}
