// The arms that the tests of several rules give to the command.
import math { tau }
import vectors { vec2 }
import /src/figures { arm_skeleton, hide_hand, record, waving }
import /src/pose { Pose }
import /src/recording { Recording }

// An arm that waves every 12 frames. Its hand is missing briefly twice, and once for too long.
pub fn waving_csv() -> Text {
  trace = record(44, frame => waving(frame, 12.0, speed: 5.0))
  hide_hand(trace, frame => frame is 4 | 5 | 16..=21 | 40).to_csv(arm_skeleton())
}

// An arm that bends as it swings, at this many cycles after the middle of its swing.
pub fn swinging(cycles: F64, effort: F64 = 1.0, travel: F64 = 0.0) -> Pose {
  swing = effort * (tau * cycles).sin()
  figures.arm(vec2(200.0 + travel, 100.0), tau / 4.0 + 0.6 * swing, tau / 4.0 - 0.4 + 1.2 * swing)
    .map(point => point.map(value => value.round_to(2)))
}

// That arm as it repeats exactly, and travels by `speed` in each frame.
pub fn even_swing(frame_count: Size, period: F64 = 12.0, speed: F64 = 0.0) -> Recording {
  record(frame_count, frame => swinging(F64(frame - 1) / period, travel: speed * F64(frame)))
}

// In 4 frames, its last is the same pose as its first, on either side of the end of the swing.
pub fn lopsided_swing() -> Recording { record(18, frame => swinging(F64(frame + 5) / 16.0)) }

// An arm that hangs straight at this angle, with its hand this far from its shoulder.
pub fn hanging(angle: F64, reach: F64 = 100.0) -> Pose {
  [0.0, 60.0, reach].map(along => {
    (vec2(200.0, 100.0) + vec2(angle.sin(), angle.cos()) * along).map(value => value.round_to(2))
  })
}

// The frames from 1 on of a straight arm that swings once in each period.
pub fn pendulum(frame_count: Size, period: F64) -> Recording {
  record(frame_count, frame => hanging(0.6 * (tau * F64(frame + 1) / period).sin()))
}

// For the 12 frames between two swings, the forearm only lifts toward the camera.
pub fn lifting_arm() -> Recording {
  record(40, frame => {
    at = F64((frame + 4) % 24)
    if at >= 12.0 { return hanging(0.6 * (tau * at / 12.0).sin()) }
    hanging(0.0, reach: 100.0 - 15.0 * (tau * at / 24.0).sin().powi(2))
  })
}

// A swing of 12 that travels 5 in each frame, and is reframed between frames 8 and 9.
pub fn reframed_swing() -> Recording {
  record(30, frame => {
    offset = vec2(5.0 * F64(frame) + if frame < 8 { 400.0 } else { 0.0 }, 0.0)
    hanging(0.6 * (tau * F64(frame + 1) / 12.0).sin())
      .map(point => (point + offset).map(value => value.round_to(2)))
  })
}

// An arm that waves for 10 frames in every 16, and rests in between.
pub fn wave_and_rest(frame_count: Size) -> Recording {
  record(frame_count, frame => waving(max((frame + 1) % 16, 6), 10.0))
}

// An arm whose joints are all in one place.
pub fn dot() -> Recording { record(20, _ => List.filled(3, vec2(5.0, 5.0))) }
