// These tests run the real main on a simulated machine.
import server/scenarios { becomes_true, run_command, start_command }

test "each line is answered before the next is typed" with scenarios {
  scenarios.run(main, autostart: false, () => {
    player = start_command("--seed 1")
    expect becomes_true(1s, () => player.stdout().contains("Day 1 of 20"))

    player.type_text("send\n")
    expect becomes_true(1s, () => player.stdout().contains("Day 2 of 20"))

    player.type_text("quit\n")
    expect player.wait_for_exit(1s) == 0
  })
}

test "a seed replays its season, and the end of the input ends the game" with scenarios {
  scenarios.run(main, autostart: false, () => {
    input = "send\nbuy\nsend\nmap"
    first = run_command("--seed 7", input: input)
    expect first.exit_code == 0 and first.stdout.contains("[your shop]")
    expect run_command("--seed 7", input: input) == first
    expect run_command("--seed seven").exit_code == 2
  })
}
