// These tests run the real main on a simulated machine.
import server/scenarios { becomes_true, run_command, start_command }

fn with_game(scene: fn()) { scenarios.run(main, autostart: false, scene) }

test "each line is answered as it arrives" with scenarios {
  with_game(() => {
    game = start_command("--seed 3 --two-players")
    expect becomes_true(1s, () => game.stdout().ends_with("Your move, Red?\n"))
    game.type_text("1 c\r\n")
    expect becomes_true(1s, () => game.stdout().ends_with("Your move, Blue?\n"))
    game.type_text("quit\n")
    expect game.wait_for_exit(1s) == 0
  })
}

test "the end of the input ends the game, whatever came before it" (input: List<u8>)
    with scenarios {
  with_game(() => {
    game = run_command("--seed 3", input: input)
    expect game.exit_code == 0 and game.stderr == ""
    expect game.stdout.ends_with("To play this deal again, use --seed 3.\n")
  })
}

test "the computer plays unless two people do, and a seed repeats its moves" with scenarios {
  with_game(() => {
    game = run_command("--seed 3", input: "1 c\n")
    expect game.stdout.contains("Blue (the computer)") and game.stdout.contains("\nBlue gives ")
    expect run_command("--seed 3 --level normal", input: "1 c\n") == game
  })
}

test "a wrong option is refused" with scenarios {
  with_game(() => {
    expect run_command("--seed x").exit_code == 2
    expect run_command("--level silly").exit_code == 2
    expect run_command("--level easy --two-players").exit_code == 2
    expect run_command("--help").stdout.contains("--seed")
  })
}
