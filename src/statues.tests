// A still person, and ways to give any still figure gaps and travel, for the other modules' tests.
import random
import vectors { vec2 }
import ./figures { lose_points }
import ./puppets
import ./recording { Point, Recording }
import ./skeleton { Skeleton }

// The hip, the neck, the head, and then each hand, knee and foot.
pub const standing = [
  vec2(0.0, 55.0),
  vec2(0.0, 15.0),
  vec2(0.0, 0.0),
  vec2(-22.0, 45.0),
  vec2(22.0, 45.0),
  vec2(-9.0, 78.0),
  vec2(9.0, 78.0),
  vec2(-12.0, 100.0),
  vec2(12.0, 100.0),
]

pub fn standing_skeleton() -> Skeleton {
  skeleton.parse("0,1\n1,2\n1,3\n1,4\n0,5\n0,6\n5,7\n6,8") catch _ { panic("a person is a tree") }
}

// Which of a figure's points are missing.
pub type Gaps = around_one_frame | in_one_joint | scattered

pub fn Gaps.cut_into(self, trace: Recording, edit rng: random.Rng) -> Recording {
  var patchy = copy trace
  joint = rng.below(trace.tracks.size)
  match self {
    :around_one_frame => for frame in [16, 18] { patchy.tracks[joint][frame] = none }
    :in_one_joint => for frame in 10..26 {
      if rng.chance(0.3) { patchy.tracks[joint][frame] = none }
    }
    :scattered => {
      lost = lose_points(trace, 0.03, edit rng)
      for at, edit track in patchy.tracks {
        for frame in 3..track.size - 3 { track[frame] = lost.tracks[at][frame] }
      }
    }
  }

  patchy
}

// How a figure gets about, with no change of shape.
pub type Travel = hopping | shaky_camera | reframed

pub fn Travel.path(self, frame_count: Size, edit rng: random.Rng) -> List<Point> {
  (reach, period) = (puppets.between(3.0, 60.0, edit rng), puppets.between(2.0, 6.0, edit rng))
  List.filled_by(frame_count, frame => match self {
    :hopping => vec2(0.1 * F64(frame), (F64(frame) / period).sin().abs()) * reach
    :shaky_camera => vec2(rng.normal(), rng.normal()) * (reach / 3.0)
    :reframed => vec2((F64(frame) / (4.0 * period)).floor() * 10.0 * reach, 0.0)
  })
}
