// Runs the real main on a simulated machine, for the tests in this folder, and words what they
// expect.
import server/scenarios { CommandResult, run_command }
import ../main

// Runs a command on a new machine, whose only file is named "game".
pub fn run_on(game: [u8], arguments: Str) -> CommandResult {
  var found: CommandResult? = none
  files: List<(Str, [u8])> = [("game", game)]
  scenarios.run(main.main, autostart: false, files: files, () => { found = run_command(arguments) })
  found else panic("the command has run")
}

pub fn report(lines: Str) -> CommandResult { CommandResult { stdout: "{lines}\n" } }

pub fn complaint(exit_code: u8, message: Str) -> CommandResult {
  CommandResult { exit_code, stderr: "trailcards: {message}\n" }
}

pub fn too_large(site_count: Int, names: Str) -> CommandResult {
  complaint(1, "a hand has {site_count} sites, and at most 24 can be priced: {names}")
}

pub fn with_warning(take quiet: CommandResult) -> CommandResult {
  advice = "try coarser units, so that the numbers are smaller"
  CommandResult {
    ..quiet,
    stderr: "trailcards: costs this large can make pricing very slow; {advice}\n",
  }
}
