import vectors { vec2 }

// The differences of two joints, one of which is out by these distances, from three frames back.
fn out_by(distances: [F64]) -> EndDifferences {
  EndDifferences(
    -3,
    distances.map(distance => [Point.zero(), vec2(distance, 0.0)]),
    mean_distance: 0.0,
  )
}

fn slip_of(offset: Int, distance: F64) -> Slip {
  Slip { offset, stray: [Point.zero(), vec2(distance, 0.0)] }
}

test "a slip is borne out if it's there, and not if its frame is in line" {
  expect out_by([51.0, 2.0, 3.0, 4.0, 5.0, 6.0]).bear_out(slip_of(-3, 50.0))
  expect not out_by([1.0, 2.0, 3.0, 4.0, 5.0, 6.0]).bear_out(slip_of(each(-4..4), 50.0))
}

test "a slip is found in full at any offset of a steady change" {
  var distances = [1.0, 2.0, 3.0, 4.0, 5.0, 6.0]
  at = each(0..6)
  distances[at] -= 9.0
  expect out_by(distances).clearest_slip() is some(Slip { offset, stray })
    and offset == at - 3
    and stray[1].x.is_near(-9.0, 1e-9)
}

test "a swing, held poses and a single step have no slip" {
  swing = List.filled_by(6, at => (0.5 * F64(at) - 1.0).sin())
  expect out_by(each(swing, [0.0, 0.0, 6.0, 6.0], [0.0, 6.0])).clearest_slip() is none
}
