// What the tests in end_to_end/ share. They run the real main on a simulated machine.
import server/scenarios { CommandResult, run_command, write_file }

const example_holdings: [u8] = embed "../examples/holdings.csv"
const example_withdrawals: [u8] = embed "../examples/withdrawals.csv"
pub const example = "holdings.csv --volumes 1-30 --unpublished 15-18"

pub fn with_tool(scene: fn()) {
  files: [(Str, [u8])] = [
    ("holdings.csv", example_holdings),
    ("withdrawals.csv", example_withdrawals),
  ]
  scenarios.run(main, autostart: false, files: files, scene)
}

pub fn write_holdings(rows: Str) {
  write_file("h.csv", "holding,library,volumes,gaps,bound,grade\n{rows}")
}

pub fn printed(exit_code: u8, text: Str) -> CommandResult {
  CommandResult { exit_code, stdout: "{text}\n" }
}

pub fn refused(message: Str) -> CommandResult {
  CommandResult { exit_code: 2, stderr: "runs: {message}\n" }
}

// Holdings of volumes 1-12. Just one library has volume 4, and just one has volume 12.
pub const spare_copies = """
  A1,Ashford,1-12,,1-3,good
  A2,Ashford,1-4,,,fair
  B1,Bayview,1-10,4,9-10,fine
  C1,Corwin,5-11,,,good
  """
