// Every filled point is identified, and so is every gap that's left unfilled.
import server/scenarios { run_command, write_file }
import /src/figures { arm_skeleton, hide_hand, record, waving }
import /src/recording
import /src/report
import ./helpers/jobs { with_job }
import ./helpers/read_back { far_heading, filled_cells, tag_texts }
import ./helpers/tool { contents, with_tool }

test "an unfilled gap of one frame is named by that frame, and one of two as a range"
    with scenarios {
  with_tool(() => {
    expect run_command("find wave arm -o svg --max-gap 0").stdout
      .ends_with("  hand: 5 to 6, 17 to 22, 41\n")
  })
}

test "--csv saves one row for each frame of the loop, and names the filled joints" with scenarios {
  with_tool(() => {
    expect run_command("find wave arm -o svg --csv out").exit_code == 0
    saved = recording.parse(contents("out"), arm_skeleton())
    expect saved.first_frame == 2 and saved.frame_count == 12
    expect contents("out").lines()[0].ends_with(",filled")
    expect filled_cells("out") == ["", "", "", "hand", "hand", "", "", "", "", "", "", ""]

    for frame in 0..12 {
      [some(shoulder), some(elbow), some(hand)] =
        saved.tracks.map(track => track[frame]) else panic("a loop has every point")
      expect (elbow - shoulder).length().is_near(60.0, 1e-9)
      expect (hand - elbow).length().is_near(40.0, 1e-9)
    }
  })
}

test "a long list of filled points is wrapped, and loses none" with scenarios {
  with_tool(() => {
    trace = hide_hand(record(121, frame => waving(frame, 12.0)), frame => frame % 2 == 1)
    write_file("patchy", trace.to_csv(arm_skeleton()))
    expect run_command("find patchy arm -o svg --max 12").exit_code == 0
    svg = contents("svg")
    lines = svg.lines().filter(line => line.contains(`class="list"`))
    expect lines.size > 1
    listed = lines.map(line => "{(line.cut('>').1 else "").cut('<').0}").join("")
    expect listed.replace("*", "") == "hand: " + List.filled_by(60, at => "{2 * at + 2}").join(", ")
  })
}

test "every filled point is printed, listed in the picture and named in the CSV" (seed: u32)
    with scenarios {
  with_job(seed, (job, report, picked) => {
    var lines = List<Text>()
    for joint, name in job.figure.joints {
      frames = List
        .filled_by(job.trace.frame_count, frame => frame)
        .filter(frame => job.fate(joint, frame) == :filled)
        .map(frame => {
          mark = if picked.start <= frame < picked.start + picked.length { "*" } else { "" }
          "{job.trace.first_frame + frame}{mark}"
        })

      if not frames.is_empty() { lines.push("{name}: {frames.join(", ")}") }
    }

    section = report.split_text("\n\n").list()[2]
    expect section.lines()[1..].map(line => "{line.trim()}") == lines

    filled_part = contents("svg").cut_text("Gaps left unfilled").0.cut_text(far_heading).0
    expect tag_texts(filled_part, `class="list"`, ">", "<").join("") == lines.join("; ")

    expect filled_cells("csv") == List.filled_by(picked.length, at => {
      job.joints_with(:filled, picked.start + at).map(joint => job.figure.joints[joint]).join(";")
    })
  })
}
