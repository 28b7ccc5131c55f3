fn one_bone() -> Skeleton { skeleton.parse("a,b") }

test "columns are found by name, and blank, NaN and half-given points are missing" {
  text = "b_y,b_x,note,frame,a_x,a_y\n4,3,hi,7,1,2\n,,,8,NaN,nan\n5,,,9,-1.5,1e2\n"
  recording = parse(text, one_bone())
  expect recording.first_frame == 7 and recording.frame_count == 3
  expect recording.tracks[0] == [vec2(1.0, 2.0), none, vec2(-1.5, 100.0)]
  expect recording.tracks[1] == [vec2(3.0, 4.0), none, none]
}

test "what's written reads back the same" (first_frame: i16, frames: List<(i16, i16)?>) {
  var track: Track = [none]
  for frame in frames {
    track.push(frame.map(((x, y)) => vec2(F64(x) / 8.0, F64(y))))
  }

  recording = Recording { first_frame, frame_count: track.size, tracks: [track, track.reversed()] }
  expect parse(recording.to_csv(one_bone()), one_bone()) == recording
}

fn complaint(header: Str, rows: Str) -> Text {
  _ = parse("frame,a_x,a_y{header}\n{rows}", one_bone()) catch e {
    return "{e.line else 0}: {e.message}"
  }

  "accepted"
}

test complaint {
  ",b_x,b_y", ""               => "0: expected a header and some frames"
  ",b_x", "1"                  => "1: there's no column called b_y"
  ",b_x,b_y,a_x", "1"          => "1: there's more than one column called a_x"
  ",b_x,b_y,c_x,c_y", "1"      => "1: no bone reaches the joint c"
  ",b_x,b_y", "1,0,0"          => "2: expected 5 cells, but found 3"
  ",b_x,b_y", "1.5,0,0,0,0"    => "2: frame isn't a whole number"
  ",b_x,b_y", "1,,oops,0,0"    => "2: a_y isn't a number"
  ",b_x,b_y", "1,0,0,inf,0"    => "2: b_x isn't a number"
  ",b_x,b_y", "1,0,0,-1e300,0" => "2: b_x is beyond ±1e100"
  ",b_x,b_y", "1,,,,\n3,,,,"   => "3: frame 3 follows 1, but each frame needs a row, in order"
}

expect complaint(",b_x,b_y", "9223372036854775807,,,,\n0,,,,").starts_with("3: frame 0 follows")
