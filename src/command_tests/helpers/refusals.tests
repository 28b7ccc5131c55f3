// What the command answers when it makes no loop.
import server/scenarios { CommandResult }

pub fn refusal(exit_code: u8, message: Str) -> CommandResult {
  CommandResult { exit_code, stderr: "hidden-loop: {message}\n" }
}

pub fn too_still() -> CommandResult {
  refusal(1, "no loop: every tracked stretch has too little movement (see --min-movement)")
}

pub fn doubled() -> CommandResult {
  refusal(
    1,
    "no loop: every stretch that moves would show its first pose twice (see --min and --max)",
  )
}

pub fn named_in_gap() -> CommandResult {
  refusal(
    1,
    "no loop: the cut, or a frame beside it, touches a gap that can't be filled (see --max-gap)",
  )
}

pub fn named_too_still() -> CommandResult {
  refusal(1, "no loop: the cut has too little movement (see --min-movement)")
}

pub fn named_with_reframe(first: Int) -> CommandResult {
  refusal(1, "no loop: the whole figure jumps between frames {first} and {first + 1}, in the cut")
}

pub fn named_beside_jump(joint: Str, first: Int) -> CommandResult {
  refusal(1, "no loop: {joint} jumps between frames {first} and {first + 1}, just outside the cut")
}

pub fn named_doubled() -> CommandResult {
  refusal(1, "no loop: the cut would show its first pose twice (see --first and --last)")
}

pub fn too_still_when_quickened() -> CommandResult {
  refusal(
    1,
    "no loop: with so few --frames, it would have too little movement (see --min-movement)",
  )
}

pub fn doubled_when_quickened() -> CommandResult {
  refusal(1, "no loop: with so few --frames, it would show its first pose twice")
}
