test "bones can come in any order, and either way round" {
  skeleton = parse("hip,knee\ntoe,foot\nfoot,knee\nhip,head\n")
  expect skeleton.joints == ["hip", "knee", "foot", "toe", "head"]
  expect skeleton.bones.map(bone => (bone.parent, bone.child)) == [(0, 1), (1, 2), (2, 3), (0, 4)]
  expect [0, 1, 2, 3, 4].filter(joint => skeleton.is_tip(joint)) == [3, 4]
}

fn complaint(text: Str) -> Text {
  _ = parse(text) catch e { return "{e.line else 0}: {e.message}" }
  "accepted"
}

test complaint {
  ""                => "0: there are no bones"
  "a,b,c"           => "1: expected two joints, as in hip,knee"
  "a,b\nb,"         => "2: a joint has no name"
  "a,a"             => "1: a bone needs two different joints"
  "a,b\nb,a"        => "2: b and a are already connected, and bones can't form a ring"
  "a,b\nb,c\nc,a"   => "3: c and a are already connected, and bones can't form a ring"
  "a,b\nc,d\nb,e\n" => "2: no bones connect c to a"
}
