// Runs of consecutive frames, such as those that the report writes as "3 to 5".

// The frames from `start` up to, but not including, `end`.
pub data Run { start: Int, end: Int }

pub spec fn covers(runs: [Run], frame: Int) -> Bool {
  any run in runs { run.start <= frame < run.end }
}

// The runs of the frames that are marked, where the marks begin at the frame `first`.
pub fn of_marked(marks: [Bool], first: Size = 0) -> List<Run> {
  claim every frame: Int {
    covers(result, frame) == (first <= frame < first + marks.size and marks[frame - first])
  }

  var runs = List<Run>(), start = first
  for end in first..first + marks.size + 1 {
    invariant first <= start <= end and (end <= first + marks.size or start == end)
    invariant every frame in start..end { marks[frame - first] }
    invariant every frame: Int {
      covers(runs, frame)
        == (first <= frame < min(start, first + marks.size) and marks[frame - first])
    }

    if end < first + marks.size and marks[end - first] { continue }
    if start < end { runs.push(Run { start, end }) }
    start = end + 1
  }

  runs
}

expect of_marked([true, false, false, true, true], first: 5)
  == [Run { start: 5, end: 6 }, Run { start: 8, end: 10 }]
