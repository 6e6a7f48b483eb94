// These tests run the real main on a simulated machine.
import server/scenarios { CommandResult, run_command }

fn with_tool(scene: fn()) { scenarios.run(main, autostart: false, scene) }

fn refusal(exit_code: u8, message: Str) -> CommandResult {
  CommandResult { exit_code, stderr: "treasure: {message}\n" }
}

test "input that can't be read exits with 2" with scenarios {
  with_tool(() => {
    expect run_command("nowhere") == refusal(2, "\"nowhere\": no such file or folder")
    expect run_command("-", input: "room A") == refusal(2, "there's no 'start' line")
    expect run_command("-", input: "\nstart A") == refusal(2, "line 2: there's no room called 'A'")
    scenarios.write_file("binary", [u8(0xff)])
    expect run_command("binary") == refusal(2, "the world isn't UTF-8 text")
  })
}
