test "at any speed, the marks keep pace with the travel, and start again on another mark" {
  per_cycle = each(-1.0, 1.0) * each(0.001, 0.7, 12.0, 35.9, 36.0, 100.0, 987.6, 1e9)
  frame_count = each(3, 4, 23, 10_000)
  slide = Slide(per_cycle, frame_count, column_spacing)
  expect (slide.distance / F64(slide.cycles) / per_cycle).is_near(1.0, 1e-12)

  spaces = slide.distance.abs() / slide.spacing
  expect spaces >= 1.0 and spaces.is_near(spaces.round(), 1e-9)

  // They aren't crowded, and they're only far apart if they'd otherwise seem to go the wrong way.
  step = per_cycle.abs() / F64(frame_count)
  least = max(column_spacing, 3.0 * step)
  expect 0.999 * least <= slide.spacing <= 2.0 * least

  (first, last) = slide.reach(400.0)
  for moved in [0.0, slide.distance] { expect first + moved <= 0.0 and last + moved >= 399.999 }
}

test "with no travel, the marks stand still" {
  expect Slide(each(0.0, -1e-13), 12, column_spacing)
    == Slide { cycles: 0, distance: 0.0, spacing: column_spacing }
}
