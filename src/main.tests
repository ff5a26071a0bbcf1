// The command's input, errors and exit codes. These tests run the real main on a simulated machine.
// The tests of what a script leads to are in command/.
import server/scenarios { CommandResult, run_command, start_command }

fn with_tool(scene: fn()) {
  scenarios.run(main, autostart: false, files: [("deal", "contract \"a deal\"\n")], scene)
}

fn failure(exit_code: u8, message: Str) -> CommandResult {
  CommandResult { exit_code, stderr: "both-sign: {message}\n" }
}

test "a script comes from a file or from standard input" with scenarios {
  with_tool(() => {
    played = run_command("deal")
    expect played.exit_code == 0 and played.stderr == ""
    expect played.stdout.ends_with("\nBoth hold a binding contract on \"a deal\".\n")
    expect run_command("", input: "contract \"a deal\"") == played
  })
}

test "a mistake has its exit code, and prints no report" with scenarios {
  with_tool(() => {
    expect run_command("missing.txt") == failure(2, "\"missing.txt\": no such file or folder")
    expect run_command("x") == failure(2, "\"x\": no such file or folder")
    expect run_command("") == failure(1, `line 1: a script has to begin with: contract "TEXT"`)
    expect run_command("", input: "contract \"a\"\nlink bob to alice repeats")
      == failure(1, "line 2: bob has sent alice nothing to repeat")
    expect run_command("", input: "contract \"a\"\nbob restarts")
      == failure(1, "line 2: bob hasn't crashed")
    expect run_command("", input: "contract \"a\"\nbob crashes\nbob crashes")
      == failure(1, "line 3: bob is down")
    expect run_command("", input: "contract \"a\"\nbob cheats\nbob cheats")
      == failure(1, "line 3: bob is already cheating")
    expect run_command("", input: "contract \"a\"\nbob sends bob's promise to alice")
      == failure(1, "line 2: bob follows the rules until: bob cheats")
    expect run_command("", input: "contract \"A bicycle for $80\"\nresends 100\nattempts 0\n")
      == failure(1, "line 3: expected a number from 1 to 100, but found 0")
    expect run_command("--dance").exit_code == 2
    scenarios.write_file("binary", [u8(0xff)])
    expect run_command("binary") == failure(1, "the script isn't UTF-8")
    expect run_command("--help").stdout.contains("usage")
  })
}

test "a party can only withdraw once, and while it's up and honest" with scenarios {
  with_tool(() => {
    expect run_command(
      "",
      input: "contract \"A bicycle for $80\"\nbob withdraws\nwait 5s\nbob withdraws\n",
    ) == failure(1, "line 4: bob has already withdrawn")
    for (lines, message) in [
      ("alice crashes\nalice withdraws", "line 3: alice is down"),
      ("alice cheats\nalice withdraws", "line 3: alice is already cheating"),
      ("bob withdraws\nbob crashes\nbob withdraws", "line 4: bob is down"),
      ("bob cheats\nbob crashes\nbob withdraws", "line 4: bob is already cheating"),
      ("arbiter withdraws", "line 2: expected alice or bob, but found arbiter"),
    ] {
      expect run_command("", input: "contract \"a\"\n{lines}") == failure(1, message)
    }
  })
}

test "a lone carriage return can't hide a statement in a comment" with scenarios {
  with_tool(() => {
    input = "contract \"A bicycle for $80\"\nwait 2s # Bob has promised\rbob cheats\n"
    expect run_command("", input)
      == failure(1, "line 2: a carriage return has to be followed by a line feed")
  })
}

test "a reader that goes away ends the tool with 141" with scenarios {
  with_tool(() => {
    process = start_command("deal")
    process.close_output()
    expect process.wait_for_exit(1m) == 141
  })
}
