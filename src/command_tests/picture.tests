// What the picture shows, and that it's the loop that was saved.
import random
import vectors { vec2 }
import server/scenarios { run_command, write_file }
import /src/figures { misplace, record, waving }
import /src/motion
import /src/pose { Bounds }
import /src/puppets
import /src/stage
import ./helpers/jobs { with_job }
import ./helpers/read_back { drawn_lines, drawn_poses, drawn_rings, row_numbers, saved_poses }
import ./helpers/swings { waving_csv }
import ./helpers/tool { contents, with_arm, with_tool }

test "the picture plays each frame of both loops once, and rings each filled point" with scenarios {
  with_tool(() => {
    expect run_command("find wave arm -o svg --fps 8").exit_code == 0
    svg = contents("svg")
    for frame in 1..=14 {
      expect svg.count(">frame {frame}<") == if frame is 2..=13 { 2 } else { 0 }
    }

    expect svg.count("animation-duration:1.5s;animation-timing-function:steps(12)") == 2

    // Each ring comes just before the label of its frame.
    ringed = svg.split_text(`class="filled"`)
      .list()[1..]
      .map(rest => { "{(rest.cut_text(">frame ").1 else "").cut('<').0}" })

    expect ringed == ["5", "6", "5", "6"]
  })
}

test "the picture lists the runners-up, the filled points and the gaps" with scenarios {
  with_tool(() => {
    expect run_command("find wave arm -o svg").exit_code == 0
    for text in [
      ">2 to 13<", ">24 to 35<", ">32 to 43<", ">hand: 5*, 6*, 41<", ">hand: 17 to 22<",
    ] {
      expect contents("svg").count(text) == 1
    }
  })
}

test "a joint's name can't add markup to the picture" with scenarios {
  with_tool(() => {
    write_file("arm", "shoulder,elbow\nelbow,<b>&\n")
    write_file("wave", waving_csv().replace("hand", "<b>&"))
    expect run_command("find wave arm -o svg").exit_code == 0
    expect contents("svg").contains("&lt;b&gt;&amp;: 5*") and not contents("svg").contains("<b>")
  })
}

test "each frame of the picture has the figure's bones, and rings just its filled joints" (
  seed: u32,
) with scenarios {
  with_job(seed, (job, _, picked) => {
    svg = contents("svg")
    bones = drawn_lines(svg, "bones")
    rings = drawn_rings(svg)
    for at, whole in drawn_poses(svg) {
      expect bones[at] == job.figure.bones.map(bone => (whole[bone.parent], whole[bone.child]))
      expect rings[at]
        == job.joints_with(:filled, picked.start + at % picked.length).map(joint => whole[joint])
    }
  })
}

test "the CSV holds the picked loop, and the picture plays it beside the trace" (seed: u32)
    with scenarios {
  with_job(seed, (job, _, picked) => {
    expect row_numbers("csv")[0] == job.trace.first_frame + picked.start
    poses = saved_poses("csv", job.figure)
    motion = job.motion()
    cut = picked.cut()
    expect poses == job.loop_of(cut).repaired

    svg = contents("svg")
    expect svg.count("animation-duration:{F64(cut.length) / F64(job.fps)}s") == 2
    expect (svg.cut_text("Repaired loop").0).count(`class="joints"`) == cut.length
    drawn = drawn_poses(svg)
    expect drawn.size == 2 * cut.length
    (raw, repaired) = (drawn[..cut.length], drawn[cut.length..])

    // Both panels have one scale, and are drawn to a hundredth of a pixel.
    scale = pose.shape_size(repaired[0]) / pose.shape_size(poses[0])
    offset = repaired[0][0] - poses[0][0] * scale
    for at in 0..cut.length {
      expect pose.distance(repaired[at], poses[at].map(point => point * scale + offset)) < 0.1
      traced = motion.pose(cut.start + at).map(point => point * scale)
      expect pose.shape_distance(raw[at], traced) < 0.1
    }
  })
}

test "one far slip doesn't shrink the picture's figures to a dot" with scenarios {
  trace = misplace(record(22, frame => waving(frame, 20.0)), 10, 2, vec2(-9999.0, -9999.0))
  with_arm(trace, () => {
    expect run_command("find trace bones -o svg --min 20").exit_code == 0
    for whole in drawn_poses(contents("svg")) { expect (whole[1] - whole[0]).length() > 100.0 }
  })
}

// The frames lie side by side, so a point outside its panel would show in other frames too.
test "whatever slips, each figure is big enough to see and is drawn inside its panel" (seed: u32)
    with scenarios {
  var rng = random.new(seed)
  puppet = puppets.draw(edit rng)
  clean = record(30, frame => puppet.pose(F64(frame) / 24.0))
  trace = figures.slip(clean, rng.between(6, 19), edit rng)
  with_tool(() => {
    write_file("bones", puppet.bones_csv())
    var widths = List<F64>()
    for given in [clean, trace] {
      write_file("trace", given.to_csv(puppet.skeleton()))
      expect run_command("find trace bones -o svg --min 24 --max 24").exit_code == 0
      drawn = drawn_poses(contents("svg"))
      widths.push((drawn[0][1] - drawn[0][0]).length())
      Bounds { low, high } = Bounds.around(drawn.flat_map(whole => whole))
      expect 0.0 <= low.x and high.x <= 490.0 and 0.0 <= low.y and high.y <= stage.height
    }

    expect widths[1] > widths[0] / 4.0
  })
}
