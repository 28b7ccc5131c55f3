// Where `find` may save its outputs, and what happens if it can't.
import server/scenarios { run_command, start_command }
import ./helpers/read_back { row_numbers }
import ./helpers/refusals { refusal }
import ./helpers/swings { waving_csv }
import ./helpers/tool { contents, files_on_disk, with_tool }

test "an output never replaces an input, or the other output" with scenarios {
  outputs = each("-o wave", "-o svg --csv ./wave", "-o svg --csv arm", "-o svg --csv svg")
  with_tool(() => {
    expect run_command("find wave arm {outputs}")
      == refusal(2, "an output can't be the same file as an input or another output")
    expect contents("wave") == waving_csv() and contents("arm").starts_with("shoulder,elbow")
  })
}

test "a --csv that's refused doesn't cost the file at -o" with scenarios {
  with_tool(() => {
    expect run_command("find wave arm -o mine --csv {each("mine", "wave")}").exit_code == 2
    expect contents("mine") == "kept"
  })
}

test "whichever files are named as outputs, a run that's refused writes none" with scenarios {
  names: List<Text> = ["wave", "./arm", "mine", "./mine", "new", "./new"]
  (out, csv) = (each(names), each(names))
  with_tool(() => {
    before = files_on_disk()
    outcome = run_command("find wave arm -o {out} --csv {csv}")
    is_allowed = [out, csv].map(name => "{name.trim_prefix("./")}").sorted() == ["mine", "new"]
    expect outcome.exit_code == if is_allowed { 0 } else { 2 }
    expect is_allowed or files_on_disk() == before
  })
}

test "a shot can't be an input or another output, and then nothing is written" with scenarios {
  (out, csv, name) = each(
    ("svg", "csv", "wave"),
    ("svg", "csv", "./arm"),
    ("svg", "csv", "./svg"),
    ("svg", "same.csv", "same.csv"),
    ("svg", "mine", "mine"),
    ("mine", "csv", "mine"),
    ("mine", "csv", "csv"),
  )

  with_tool(() => {
    before = files_on_disk()
    expect run_command("find wave arm -o {out} --csv {csv} --shot {name}")
      == refusal(2, "an output can't be the same file as an input or another output")
    expect files_on_disk() == before
  })
}

test "an output that can't be written exits with 3" with scenarios {
  with_tool(() => {
    expect run_command("find wave arm -o svg --csv no/out")
      == refusal(3, "\"no/out\": no such file or folder")
  })
}

test "a shot replaces a file, and exits with 3 if it can't be written" with scenarios {
  with_tool(() => {
    expect run_command("find wave arm -o svg --shot mine").exit_code == 0
    expect row_numbers("mine").size == 36
    expect run_command("find wave arm -o svg --shot no/shot")
      == refusal(3, "\"no/shot\": no such file or folder")
  })
}

test "a reader that goes away ends the tool with 141" with scenarios {
  with_tool(() => {
    process = start_command("find wave arm -o svg")
    process.close_output()
    expect process.wait_for_exit(1m) == 141
  })
}
