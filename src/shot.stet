// Plays a loop over and over in the trace's own coordinates, with its travel put back.
import vectors { vec2 }
import ./pose { Pose }
import ./recording { Point }
import ./repair { Loop }

pub type ShotLength = Int where 1 <= it <= 100_000, "must be from 1 to 100,000"

pub const default_cycles = 3

// `start` moves the loop's first frame to where it was traced, and `travel` is that of one cycle.
// Neither depends on how many frames the cycle is played in.
pub data Shot { frame_count: Size, start: Point, travel: Point }

pub fn Shot.new(cycle: Loop, frame_count: Size, is_level: Bool) -> Shot {
  travel = if is_level { vec2(cycle.travel.x, 0.0) } else { cycle.travel }
  Shot { frame_count, start: cycle.start, travel }
}

// The pose in this frame of the shot, counting from 0, where `poses` are one cycle.
pub fn Shot.pose(self, poses: [Pose], frame: Size) -> Pose {
  pose.shifted(poses[frame % poses.size], @start + @travel * (F64(frame) / F64(poses.size)))
}
