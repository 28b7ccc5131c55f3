// The options' defaults, and mistakes in the options or the input files.
import server/scenarios { read_file, run_command }
import /src/figures { arm_skeleton, record, waving }
import ./helpers/read_back { tag_texts }
import ./helpers/refusals { refusal }
import ./helpers/swings { even_swing }
import ./helpers/tool { expect_refusal, with_arm, with_arm_csv, with_figure, with_tool }

test "the defaults are the ones in the README" with scenarios {
  with_tool(() => {
    help = run_command("find --help").stdout
    expect tag_texts(help, "(", "", " by default").filter(text => text.size <= 2)
      == ["12", "48", "4", "2", "4", "1", "1", "24"]
  })
}

test "the search's options have the defaults that the help gives" with scenarios {
  with_arm(record(200, frame => waving(frame, 12.0)), () => {
    command = "find trace bones -o svg"
    expect run_command(command)
      == run_command("{command} --min 12 --max 48 --runners-up 4 --pick 1")
    for option in ["--max 12", "--min 48"] {
      expect run_command("{command} {option}").exit_code == 0
    }

    for option in ["--max 11", "--min 49"] {
      expect run_command("{command} {option}") == refusal(2, "--min is above --max (see --help)")
    }
  })
}

test "an option that's out of range exits with 2" with scenarios {
  option = each(
    "--min 2",
    "--min 49",
    "--max-gap -1",
    "--min-movement 0",
    "--pick 0",
    "--frames 2",
    "--frames 10001",
    "--shot-frames 0 --shot shot",
    "--shot-frames 100001 --shot shot",
  )

  with_tool(() => {
    outcome = run_command("find wave arm -o svg {option}")
    expect outcome.exit_code == 2 and outcome.stderr.contains(option.cut(' ').0)
  })
}

test "--shot-frames and --level need --shot" with scenarios {
  option = each("--level", "--shot-frames 5")
  with_tool(() => {
    outcome = run_command("find wave arm -o svg {option}")
    expect outcome.exit_code == 2 and outcome.stderr.contains("{option.cut(' ').0} needs --shot")
    expect read_file("svg") is none
  })
}

test "a mistake in naming a cut exits with 2, and names the option" with scenarios {
  too_short = "--last has to be at least --first plus 2"
  (options, message) = each(
    ("--first 9", "--first needs --last"),
    ("--last 20", "--last needs --first"),
    ("--first 9 --last 10", too_short),
    ("--first 9 --last 9", too_short),
    ("--first 20 --last 9", too_short),
    ("--first {Int.max_value()} --last {Int.min_value()}", too_short),
    ("--first 9 --last 20 --min 12", "--min can't be used with a named cut"),
    ("--first 9 --last 20 --min 49", "--min can't be used with a named cut"),
    ("--first 9 --last 20 --max 48", "--max can't be used with a named cut"),
    ("--first 9 --last 20 --max 11", "--max can't be used with a named cut"),
    ("--first 9 --last 20 --runners-up 4", "--runners-up can't be used with a named cut"),
    ("--first 9 --last 20 --pick 1", "--pick can't be used with a named cut"),
  )

  expect_refusal(even_swing(30), options, refusal(2, "{message} (see --help)"))
}

test "bad input exits with 2" with scenarios {
  with_tool(() => {
    expect run_command("find x arm -o svg") == refusal(2, "\"x\": no such file or folder")
    expect run_command("find arm wave -o svg")
      == refusal(2, "wave, line 1: expected two joints, as in hip,knee")
    expect run_command("find mine arm -o svg")
      == refusal(2, "mine: expected a header and some frames")
    expect run_command("find wave arm -o svg --runners-up 1 --pick 3")
      == refusal(2, "--pick is 3, but the list ends at rank 2")
  })
}

test "a trace that skips a frame exits with 2, and names the line" with scenarios {
  rows = even_swing(30).to_csv(arm_skeleton()).lines().filter(row => not row.starts_with("7,"))
  with_arm_csv(rows.join("\n"), () => {
    expect run_command("find trace bones -o svg")
      == refusal(2, "trace, line 8: frame 8 follows 6, but each frame needs a row, in order")
  })
}

test "bones that form a ring exit with 2" with scenarios {
  bones = "shoulder,elbow\nelbow,hand\nhand,shoulder\n"
  reason = "hand and shoulder are already connected, and bones can't form a ring"
  with_figure(bones, even_swing(30).to_csv(arm_skeleton()), () => {
    expect run_command("find trace bones -o svg") == refusal(2, "bones, line 3: {reason}")
  })
}
