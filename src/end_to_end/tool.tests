// Runs the real main on a simulated machine, and has the messages that several tests expect of it.
import server/scenarios { CommandResult, write_file }
import ../capture { Capture, Snapshot }
import ../main as program
import ../model
import ../recorder { file_of }
import ./captures { sign_in }

// Runs a test's commands on a machine that has `sign_in` in the file "in".
pub fn with_tool(scene: fn()) {
  scenarios.run(program.main, autostart: false, () => {
    write_file("in", file_of(sign_in))
    scene()
  })
}

// Every command, with the file "x" as its capture.
pub const commands: List<Text> = ["tree x", "read x", "check x", "focus x", "save x --out out"]

pub fn refusal(message: Str) -> CommandResult {
  CommandResult { exit_code: 2, stderr: "axsnap: {message}\n" }
}

pub const skipped = "axsnap: skipped 1 invalid batch\n"
pub const nothing_saved = "axsnap: no moment has a fault, so nothing was saved\n"
pub const spared = refusal("--out holds a capture, so it wasn't replaced")

pub fn left_out(batch: Int) -> Text { "axsnap: left out batch {batch}, which is unfinished\n" }

pub fn unchecked(ids: Str) -> Text { "axsnap: withheld names weren't checked: {ids}\n" }

// Returns the line on the names that the model finds withheld at these moments, if there are any.
pub fn unchecked_at(moments: [Snapshot]) -> Text {
  ids = model.withheld_names(moments)
  if ids.is_empty() { "" } else { unchecked(ids.map(id => "#{id}").join(" ")) }
}

// Returns the moment that the model would have `save` pick.
pub fn first_faulty(capture: Capture) -> Int? {
  model.moments(model.without_passwords(capture))
    .find_where(now => not model.faults(now).is_empty())
}
