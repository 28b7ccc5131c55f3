// Lays out the SVG file.
import markup
import ./listing
import ./report { Report }
import ./stage { FrameRate }

const style: Html = embed "style.html"
const margin = 30.0
const stage_top = 90.0
const listing_top = stage_top + stage.height + 20.0

pub fn draw(report: Report, frame_rate: FrameRate) -> Text {
  width = stage.width + 2.0 * margin
  lists = listing.draw(report)
  height = listing_top + lists.height() + margin
  warning = report.warning() else ""
  legend = "Gray lines follow each limb's tip, and turn to color across the seam. An orange ring marks a filled-in point."
  page: Html = """
    <svg xmlns="http://www.w3.org/2000/svg" width="{width}" height="{height}" viewBox="0 0 {width} {height}">
    {style}<rect class="page" width="{width}" height="{height}"/>
    <text class="title" x="{margin}" y="46">{report.headline()}</text>
    <text class="raw tinted end" x="{width - margin}" y="46">{warning}</text>
    <text class="note" x="{margin}" y="70">{legend}</text>
    <g transform="translate({margin} {stage_top})">
    {stage.draw(report, frame_rate)}</g>
    <g transform="translate({margin} {listing_top})">
    <rect class="panel" width="{stage.width}" height="{lists.height()}" rx="10"/>
    {lists.parts}</g>
    </svg>

    """
  page.xml()
}
