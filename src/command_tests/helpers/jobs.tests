// Drawn figures with drawn options, and a plain model of what becomes of their gaps.
import random
import server/scenarios { run_command }
import /src/figures { shake }
import /src/gaps
import /src/motion { Cut, Motion }
import /src/puppets
import /src/recording { Recording }
import /src/repair { Loop }
import /src/report
import /src/skeleton { Skeleton }
import ./read_back { number, whole_number }
import ./tool { with_figure }

// A drawn figure's trace, and drawn options to run `find` with.
pub data Job {
  figure: Skeleton,
  trace: Recording,
  shortest: Int,
  longest: Int,
  max_gap: Int,
  min_movement: F64,
  runners_up: Int,
  smooth: Int,
  fps: Int,
  pick: Int = 1,
}

pub fn draw_job(seed: Int) -> (Text, Job) {
  var rng = random.new(seed)
  puppet = puppets.draw(edit rng)
  stride = rng.between(10, 16)
  var trace = shake(puppet.walk(4 * stride, F64(stride), edit rng), 0.3, edit rng)
  trace.first_frame = rng.between(-30, 900)

  // The gaps are all in the first half, so the second has a loop whatever --max-gap is.
  for _ in 0..rng.below(7) {
    (joint, start) = (rng.below(trace.tracks.size), rng.below(2 * stride - 6))
    for frame in start..start + rng.between(1, 5) { trace.tracks[joint][frame] = none }
  }

  job = Job {
    figure: puppet.skeleton(),
    trace,
    shortest: rng.between(stride - 5, stride),
    longest: rng.between(stride, stride + 5),
    max_gap: rng.below(6),
    min_movement: F64(rng.between(1, 25)) / 10.0,
    runners_up: rng.below(5),
    smooth: rng.below(3),
    fps: rng.between(5, 60),
  }

  (puppet.bones_csv(), job)
}

pub fn Job.command(self) -> Text {
  "find trace bones -o svg --csv csv --min {@shortest} --max {@longest}"
    + " --max-gap {@max_gap} --min-movement {@min_movement}"
    + " --runners-up {@runners_up} --pick {@pick} --smooth {@smooth} --fps {@fps}"
}

pub fn Job.naming(self, cut: Cut) -> Text {
  first = @trace.first_frame + cut.start
  "find trace bones -o svg --csv csv --first {first} --last {first + cut.length - 1}"
    + " --max-gap {@max_gap} --min-movement {@min_movement}"
    + " --smooth {@smooth} --fps {@fps}"
}

pub fn Job.motion(self) -> Motion { Motion(gaps.fill(@trace, @max_gap)) }

pub fn Job.loop_of(self, cut: Cut) -> Loop { repair.make_loop(@figure, @motion(), cut, @smooth) }

// What should become of a point, worked out plainly from the trace.
pub type Fate = traced | filled | lost

pub fn Job.fate(self, joint: Int, frame: Int) -> Fate {
  track = @trace.tracks[joint]
  if track[frame] is not none { return :traced }
  var first = frame, last = frame
  while first > 0 and track[first - 1] is none { first -= 1 }
  while last + 1 < track.size and track[last + 1] is none { last += 1 }
  is_inside = first > 0 and last + 1 < track.size
  if is_inside and last - first < @max_gap { :filled } else { :lost }
}

pub fn Job.joints_with(self, fate: Fate, frame: Int) -> List<Int> {
  List.filled_by(@figure.joints.size, joint => joint).filter(joint => @fate(joint, frame) == fate)
}

// A row of the printed table. Its frames count from 0.
pub data Listed {
  start: Int,
  length: Int,
  mismatch: F64,
  pose: F64,
  velocity: F64,
  movement: F64,
  filled: Int,
}

pub fn Listed.cut(self) -> Cut { Cut { start: @start, length: @length } }

pub fn Job.read_table(self, report: Str) -> List<Listed> {
  report.lines().filter_map(line => {
    [_, first, "to", last, length, mismatch, apart, velocity, movement, filled] =
      line.words().list() else return none
    if not mismatch.ends_with("%") { return none }
    expect whole_number(last) - whole_number(first) + 1 == whole_number(length)
    Listed {
      start: whole_number(first) - @trace.first_frame,
      length: whole_number(length),
      mismatch: number(mismatch),
      pose: number(apart),
      velocity: number(velocity),
      movement: number(movement),
      filled: whole_number(filled),
    }
  })
}

// Runs a job to see its list, and then again to pick one of those cuts. `check_run` is given the
// job with that pick, its report and the picked row.
pub fn with_job(seed: Int, check_run: fn(Job, Text, Listed)) {
  (bones, job) = draw_job(seed)
  with_figure(bones, job.trace.to_csv(job.figure), () => {
    listed = job.read_table(run_command(job.command()).stdout)
    place = seed % listed.size
    picking = Job { ..job, pick: place + 1 }
    outcome = run_command(picking.command())
    expect outcome.exit_code == 0 and job.read_table(outcome.stdout) == listed
    check_run(picking, outcome.stdout, listed[place])
  })
}
