// Follows the figure as a whole from frame to frame, by its traced points alone.
import ./gaps { Patched, Sample }
import ./pose
import ./recording { Point }

// A way to place the frame `to`, from one that has been placed and shares a traced joint with it.
data Link { from: Int, to: Int }

fn is_shorter(one: Link, other: Link) -> Bool {
  (one.to - one.from).abs() < (other.to - other.from).abs()
}

// The nearest traced frame in this direction, and not beyond an unfilled gap.
fn next_traced(track: [Sample], frame: Int, direction: Int) -> Int? {
  var at = frame + direction
  while track.get(at) is some(:filled(_)) { at += direction }
  if track.get(at) is some(:traced(_)) { at } else { none }
}

// The frames in which the joints that are traced in this one were last seen, or are next.
fn linked_frames(tracks: [List<Sample>], frame: Int) -> List<Int> {
  var linked = List<Int>()
  for track in tracks {
    if track[frame] is not :traced(_) { continue }
    for direction in [-1, 1] {
      if next_traced(track, frame, direction) is some(other) { linked.push_unique(other) }
    }
  }

  linked
}

// How far most of the joints that are traced in both frames move between them.
fn shift_along(tracks: [List<Sample>], link: Link) -> Point {
  pose.median_point(tracks.filter_map(track => {
    (:traced(from), :traced(to)) = (track[link.from], track[link.to]) else return none
    to - from
  }))
}

// Where the figure is in each frame. Only the difference between two frames in which one joint is
// traced means anything, and for a rigid figure that's exact, whichever points are missing. Where
// the joints take turns, a frame may only be linked through a later one. So the frames are placed
// by the shortest link first, and not in order.
pub fn path_of(tracks: [List<Sample>], frame_count: Size) -> List<Point> {
  var path = List.filled(frame_count, Point.zero()), is_placed = List.filled(frame_count, false)
  var links = Heap<Link>()
  for first in 0..frame_count {
    if is_placed[first] { continue }
    if first > 0 { path[first] = path[first - 1] }
    links.push(Link { from: first, to: first }, is_shorter)
    while links.pop(is_shorter) is some(link) {
      if is_placed[link.to] { continue }
      if link.to != first { path[link.to] = path[link.from] + shift_along(tracks, link) }
      is_placed[link.to] = true
      for to in linked_frames(tracks, link.to) {
        if not is_placed[to] { links.push(Link { from: link.to, to }, is_shorter) }
      }
    }
  }

  path
}

// The tracks with that path taken from each traced point.
pub fn on_the_spot(patched: Patched) -> List<List<Sample>> {
  path = path_of(patched.tracks, patched.frame_count)
  patched.tracks.map(track => List.filled_by(track.size, frame => {
    if track[frame] is :traced(point) { Sample.traced(point - path[frame]) } else { track[frame] }
  }))
}
