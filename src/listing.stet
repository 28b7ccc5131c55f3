// Draws the ranked cuts against a timeline of the recording, and then the report's other lists.
import markup
import unicode
import ./report { NamedFrames, Report, cut_columns, far_heading, unfilled_heading }
import ./stage { px }

const line_height = 22.0
const padding = 20.0

// Where each of the report's columns ends.
const column_ends = [56.0, 180.0, 244.0, 324.0, 380.0, 452.0, 536.0, 590.0]
const timeline_left = 620.0
const timeline_width = stage.width - padding - timeline_left

// About how many characters fit in a line of the lists.
const line_characters = 110

// Markup that's added a line at a time. `baseline` is that of the latest line.
pub type Listing { pub readonly parts: List<Html> = [], baseline: F64 = 10.0 }

pub fn Listing.height(self) -> F64 { @baseline + padding }

fn Listing.add_line(edit self, style: Str, text: Str) {
  @baseline += line_height
  @parts.push("""
    <text class="{style}" x="{padding}" y="{@baseline}">{text}</text>

    """)
}

fn Listing.add_row(edit self, style: Str, cells: [Text]) {
  @baseline += line_height
  for column, cell in cells {
    @parts.push("""
      <text class="{style} end" x="{column_ends[column]}" y="{@baseline}">{cell}</text>

      """)
  }
}

// Marks the frames from `start` up to `end` on the latest line's timeline.
fn Listing.add_span(edit self, report: Report, style: Str, start: Int, end: Int) {
  pitch = timeline_width / F64(report.study.patched.frame_count)
  @parts.push("""
    <rect class="{style}" x="{px(timeline_left + pitch * F64(start))}" y="{@baseline - 11.0}" width="{px(max(pitch * F64(end - start), 1.0))}" height="12"/>

    """)
}

fn Listing.add_cuts(edit self, report: Report) {
  frame_count = report.study.patched.frame_count

  // A named cut needn't be the best.
  is_named = report.study.limits.scope.is_named()
  heading = if is_named { "The named cut" } else { "The best cut and its runners-up" }
  @add_line("heading", heading)
  @add_row("note", cut_columns)
  @parts.push("""
    <text class="note" x="{timeline_left}" y="{@baseline}">{report.frame_number(0)}</text>
    <text class="note end" x="{timeline_left + timeline_width}" y="{@baseline}">{report.frame_number(frame_count - 1)}</text>

    """)

  for place, found in report.study.ranked {
    is_chosen = place == report.chosen
    @add_row(if is_chosen { "repaired tinted chosen" } else { "cell" }, report.cut_row(place))
    @add_span(report, "track", 0, frame_count)
    style = if is_chosen { "repaired tinted" } else { "bar" }
    @add_span(report, style, found.cut.start, found.cut.end())
  }
}

// Starts a section, with an empty timeline beside its heading.
fn Listing.add_heading(edit self, report: Report, heading: Str) {
  @baseline += line_height / 2.0
  @add_line("heading", heading)
  @add_span(report, "track", 0, report.study.patched.frame_count)
}

// Runs the items on from each other, and wraps between frames, so that none is cut off.
fn Listing.add_list(edit self, listed: [NamedFrames]) {
  var line = ""
  for item in listed {
    for at, frames in item.frames {
      name = if at == 0 { "{item.name}: " } else { "" }
      word = "{name}{frames}{if at + 1 < item.frames.size { "," } else { ";" }} "
      if not line.is_empty() and unicode.display_width(line + word) > line_characters {
        @add_line("list", replace(edit line, ""))
      }

      line.add(word)
    }
  }

  if not line.is_empty() { @add_line("list", line.trim_suffix("; ")) }
}

fn Listing.add_unfilled(edit self, report: Report) {
  unfilled = report.unfilled()
  if unfilled.is_empty() { return }
  @add_heading(report, unfilled_heading)
  for joint in 0..report.skeleton.joints.size {
    for run in report.study.patched.lost_runs(joint) {
      @add_span(report, "lost", run.start, run.end)
    }
  }

  @add_list(unfilled)
}

fn Listing.add_far_bones(edit self, report: Report) {
  far_bones = report.far_bones()
  if far_bones.is_empty() { return }
  @add_heading(report, far_heading)
  for bone in 0..report.skeleton.bones.size {
    for run in report.far_runs(bone) { @add_span(report, "raw tinted", run.start, run.end) }
  }

  @add_list(far_bones)
}

pub fn draw(report: Report) -> Listing {
  patched = report.study.patched
  var listing = Listing {}
  listing.add_cuts(report)

  listing.add_heading(report, report.filled_heading())
  for point in patched.filled_points() {
    listing.add_span(report, "filled-mark", point.frame, point.frame + 1)
  }

  listing.add_list(report.filled())

  listing.add_unfilled(report)
  listing.add_far_bones(report)
  listing
}
