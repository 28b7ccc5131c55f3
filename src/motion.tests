import ./figures { arm, hide_hand, motion_of, record, waving }

test "a cut is tracked if it and its two neighbors have every joint" {
  motion = motion_of(hide_hand(record(30, frame => waving(frame, 9.0)), frame => 10 <= frame < 15))
  starts =
    List.filled_by(30, start => Cut { start, length: 7 }).filter(cut => motion.is_tracked(cut))
  expect starts.map(cut => cut.start) == [1, 2, 16, 17, 18, 19, 20, 21, 22]
}

expect motion_of(record(3, _ => arm(Point.zero(), 0.0, 0.0))).figure_size() == 100.0
