// Runs the real main on a simulated machine. This file tests its arguments and exit codes, and
// command/ has a file for each subject of its output.
import server/scenarios { CommandResult, run_command, start_command, write_file }

// The tests in command/ run in this scene too.
pub fn with_tool(scene: fn()) {
  scenarios.run(
    main,
    autostart: false,
    files: [
      ("bit", "ZZI\nIZZ\n"),
      ("phase", "XXI\nIXX\n"),
      ("five", "XZZXI\nIXZZX\nXIXZZ\nZXIXZ\n"),
      ("steane", "IIIXXXX\nIXXIIXX\nXIXIXIX\nIIIZZZZ\nIZZIIZZ\nZIZIZIZ\n"),
      ("clash", "ZZI\nIZZ\nIIX\n"),
    ],
    scene,
  )
}

test "the help explains --likeliest, which takes no value" with scenarios {
  with_tool(() => {
    help = run_command("--help").stdout
    expect help.contains("-l, --likeliest  show the likeliest error")
    expect help.words().list().join(" ").contains("differs from the usual correction by a product")
    expect run_command("bit --likeliest=1").exit_code == 2
  })
}

test "the last rate to tune to is the one that counts" with scenarios {
  with_tool(() => {
    expect run_command("five -t 0.1 -t 0.9")
      == CommandResult { stdout: run_command("five -t 0.9").stdout }
  })
}

test "a code is named in full, with its control characters replaced" with scenarios {
  with_tool(() => {
    write_file("three-qubit-repetition\u{1b}.txt", "ZZI\nIZZ\n")
    expect run_command("three-qubit-repetition\u{1b}.txt -p 0.1").stdout
        .count("three-qubit-repetition\u{fffd}.txt")
      == 2
  })
}

test "a rate above 1 is refused" with scenarios {
  with_tool(() => {
    refused = run_command("bit -p 1.5")
    expect refused.exit_code == 2 and refused.stdout == ""
    expect refused.stderr.contains("must be a number from 0 to 1")
  })
}

test "a bad mix is refused, and the message names the option" with scenarios {
  options = each(
    "--mix 0:0:0",
    "--mix 1:1:100 --mix 1:100",
    "-m 1:1:1:1",
    "-m -1:1:1",
    "-m1:x:1",
    "--mix=",
    "-m",
  )
  with_tool(() => {
    refused = run_command("bit {options}")
    expect refused.exit_code == 2 and refused.stdout == ""
    expect refused.stderr.contains("--mix")
  })
}

test "one bad file stops the whole run" with scenarios {
  with_tool(() => {
    expect run_command("bit clash") == CommandResult {
      exit_code: 1,
      stderr: "survive: clash: checks IZZ (line 2) and IIX (line 3) conflict\n",
    }

    expect run_command("bit x")
      == CommandResult { exit_code: 2, stderr: "survive: \"x\": no such file or folder\n" }
  })
}

test "a conflict is named by its first pair, on the file's own lines" with scenarios {
  with_tool(() => {
    write_file("clash", "# Bit flip\nZZI\nIZZ\n\nIXI\nIIX\n")
    expect run_command("five clash -p 0.01") == CommandResult {
      exit_code: 1,
      stderr: "survive: clash: checks ZZI (line 2) and IXI (line 5) conflict\n",
    }
  })
}

test "a check of eleven positions is refused as too long, and not as uneven" with scenarios {
  with_tool(() => {
    write_file("long", "XXXXXXXXXX\nZZZZZZZZZZZ\n")
    expect run_command("long") == CommandResult {
      exit_code: 1,
      stderr: "survive: long: line 2: the check has 11 positions, and the most is 10\n",
    }
  })
}

test "a reader that goes away ends the tool with 141" with scenarios {
  with_tool(() => {
    process = start_command("bit")
    process.close_output()
    expect process.wait_for_exit(1m) == 141
  })
}
