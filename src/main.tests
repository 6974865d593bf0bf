// These tests run the real main on a simulated machine.
import server/scenarios { CommandResult, becomes_true, run_command, start_command }

fn with_game(scene: fn()) { scenarios.run(main, autostart: false, scene) }

test "each line is answered before the next is typed" with scenarios {
  with_game(() => {
    game = start_command("")
    expect becomes_true(1s, () => game.stdout().ends_with("again or quit.\n"))
    game.type_text("f\n")
    expect becomes_true(1s, () => game.stdout().contains("turn 2"))
    game.type_text("quit\n")
    expect game.wait_for_exit(1s) == 0
  })
}

test "quitting ends the game, and what's typed after it gets no answer" with scenarios {
  with_game(() => {
    before = run_command("", input: "f\n").stdout
    expect run_command("", input: "f\nq\nf\n")
      == CommandResult { exit_code: 0, stdout: "{before}You set down the tray.\n" }
  })
}

test "the end of the input ends the game, after a last line that has no line feed" with scenarios {
  with_game(() => {
    ran = run_command("", input: "f\r\nh")
    expect ran.exit_code == 0 and ran.stderr == "" and ran.stdout.contains("turn 3")
  })
}

test "--room starts in any room that there is, and refuses the rest" with scenarios {
  with_game(() => {
    for room in Room.all {
      expect run_command("--room {room.number()}").stdout.contains("{room.title}, turn 1")
    }

    for number in [0, Room.all.size + 1] {
      expect run_command("--room {number}") is CommandResult { exit_code: 2, stdout: "", .. }
    }
  })
}
