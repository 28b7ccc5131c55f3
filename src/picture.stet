// Lays out the SVG file.
import markup
import ./listing
import ./report { Report }
import ./stage { FrameRate }

const style: Html = embed "style.html"

// To animate a `transform`, Chromium draws the whole film at once, which takes minutes for
// thousands of frames. It doesn't for `translate`, but fewer viewers know that.
//
// A long cut would open as much faster with this style. Only a retimed loop gets it, because it
// came in with --frames, and the picture of a run without that option had to stay as it was.
// README.md tells the user to give --frames for a long cut.
const long_film_style: Html = embed "long_film_style.html"
const long_film_frames = 1000

const margin = 30.0
const changes_top = 70.0  // The baseline of the first line under the title.
const line_height = 22.0

fn change_line(text: Str, at: Int) -> Html {
  """
    <text x="{margin}" y="{changes_top + line_height * F64(at)}">{text}</text>

    """
}

pub fn draw(report: Report, frame_rate: FrameRate) -> Text {
  width = stage.width + 2.0 * margin
  lists = listing.draw(report)
  changes = report.changes()
  change_lines = List.filled_by(changes.size, at => change_line(changes[at], at))
  legend_top = changes_top + line_height * F64(changes.size)
  stage_top = legend_top + 20.0
  listing_top = stage_top + stage.height + 20.0
  height = listing_top + lists.height() + margin
  warning = report.warning() else ""
  legend = "Gray lines follow each limb's tip, and turn to color across the seam. An orange ring marks a filled-in point."
  is_long = report.retimed is some(poses) and poses.size > long_film_frames
  styles: List<Html> = if is_long { [style, long_film_style] } else { [style] }
  page: Html = """
    <svg xmlns="http://www.w3.org/2000/svg" width="{width}" height="{height}" viewBox="0 0 {width} {height}">
    {styles}<rect class="page" width="{width}" height="{height}"/>
    <text class="title" x="{margin}" y="46">{report.headline()}</text>
    <text class="raw tinted end" x="{width - margin}" y="46">{warning}</text>
    {change_lines}<text class="note" x="{margin}" y="{legend_top}">{legend}</text>
    <g transform="translate({margin} {stage_top})">
    {stage.draw(report, frame_rate)}</g>
    <g transform="translate({margin} {listing_top})">
    <rect class="panel" width="{stage.width}" height="{lists.height()}" rx="10"/>
    {lists.parts}</g>
    </svg>

    """
  page.xml()
}
