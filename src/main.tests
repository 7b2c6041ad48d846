// These tests run the real main on a simulated machine.
import server/scenarios { CommandResult, becomes_true, run_command, start_command }
import ./act { Act, Deal }
import ./puppets { name_of }
import ./typing { all_moves, all_whys }

fn with_game(scene: fn()) { scenarios.run(main, autostart: false, scene) }

test "each line is answered as it arrives" with scenarios {
  with_game(() => {
    game = start_command("--seed 3 --two-players")
    expect becomes_true(1s, () => game.stdout().ends_with("Your move, Red?\n"))
    game.type_text("1 c\r\n")
    expect becomes_true(1s, () => game.stdout().ends_with("Your move, Blue?\n"))
    game.type_text("quit\n")
    expect game.wait_for_exit(1s) == 0
  })
}

test "the end of the input ends the game, whatever came before it" (input: List<u8>)
    with scenarios {
  with_game(() => {
    game = run_command("--seed 3", input: input)
    expect game.exit_code == 0 and game.stderr == ""
    expect game.stdout.ends_with("To play this deal again, use --seed 3.\n")
  })
}

test "the computer plays unless two people do, and a seed repeats its moves" with scenarios {
  with_game(() => {
    game = run_command("--seed 3", input: "1 c\n")
    expect game.stdout.contains("Blue (the computer)") and game.stdout.contains("\nBlue gives ")
    expect run_command("--seed 3 --level normal", input: "1 c\n") == game
  })
}

// How the game would announce this level's answer to "1 c".
fn first_answer(seed: Int, level: Level) -> Text {
  deal = Deal.shuffled(seed)
  match rival.choose(Act.new(deal).after(:give(deal.red[0], 2)), level, seed) {
    :give(card, seat) => "\nBlue gives {name_of(seat)} \"{card.words}.\"\n"
    :burn(card) => "\nBlue burns \"{card.words}.\"\n"
  }
}

test "the computer plays at the level that's asked for, or else at normal" with scenarios {
  seed = 17  // Each level answers differently on this deal.
  expect Set.of(Level.all.map(level => first_answer(seed, level))).size == Level.all.size
  with_game(() => {
    for level in Level.all {
      game = run_command("--seed {seed} --level {level.name}", input: "1 c\n")
      expect game.stdout.contains(first_answer(seed, level))
    }

    expect run_command("--seed {seed}", input: "1 c\n").stdout.contains(first_answer(seed, :normal))
  })
}

test "two people play without the computer" with scenarios {
  with_game(() => {
    game = run_command("--seed 3 --two-players", input: "1 c\nquit\n2 a\n")
    expect game.stdout.contains("Red (Player One) leads against Blue (Player Two).")
    expect game.stdout.ends_with(
      "Your move, Blue?\nThe curtain falls early. To play this deal again, use --seed 3.\n"
    )
  })
}

fn between(text: Str, start: Str, end: Str) -> Text {
  (_, some(rest)) = text.cut_text(start) else panic("missing: {start}")
  (middle, some(_)) = rest.cut_text(end) else panic("missing: {end}")
  middle
}

test "games with no seed have different deals" with scenarios {
  with_game(() => {
    deals = List.filled_by(3, _ => between(run_command("").stdout, "=== Act 1", "The curtain"))
    expect Set.of(deals).size == 3
  })
}

test "a fresh deal gives its seed before anything is typed, and that seed repeats it"
    with scenarios {
  with_game(() => {
    game = start_command("")
    expect becomes_true(1s, () => game.stdout().ends_with("Your move, Red?\n"))
    seed =
      between(game.stdout(), "\nTo play this deal again, use --seed ", ".\n\n=== Act 1 of 2 ===")
    game.type_text("quit\n")
    expect game.wait_for_exit(1s) == 0
    expect game.stdout().ends_with("early. To play this deal again, use --seed {seed}.\n")
    expect run_command("--seed {seed}", input: "quit\n").stdout == game.stdout()
  })
}

test "the last line is split in two if the seed makes it too wide" with scenarios {
  input = each("quit\n", "")
  with_game(() => {
    expect run_command("--seed 123456789012345678", input: input).stdout.lines().last_items(2)
      == ["The curtain falls early.", "To play this deal again, use --seed 123456789012345678."]
    expect run_command("--seed 12345678901234567", input: input).stdout.lines().last()
      == "The curtain falls early. To play this deal again, use --seed 12345678901234567."
  })
}

fn too_wide_in(run: CommandResult) -> List<Str> {
  (run.stdout.lines() + run.stderr.lines()).filter(line => line.size > 79)
}

// Every command in turn, often enough to get through both acts.
fn whole_duel() -> Text {
  var round = "help\nhint\nways\nstage\noops\ndance\nwhy\ntry\n9 a\n1 z\n"
  for why in all_whys() { round.add("{why}\n") }
  for move in all_moves() { round.add("try {move}\n{move}\n") }
  "{round}\n".repeat(17)
}

test "no line is too wide, however long the seed is and however the game ends" with scenarios {
  seed = "{each("", "-")}{"9223372036854775807"[..each(1..=19)]}"
  with_game(() => {
    for input in ["", "quit\n", whole_duel()] {
      game = run_command("--seed {seed} --level easy", input: input)
      expect too_wide_in(game) == []
      expect game.stdout.ends_with("To play this deal again, use --seed {seed}.\n")
      expect game.stdout.contains("The curtain falls early.") == (input is "" | "quit\n")
    }
  })
}

test "no line about the options is too wide" with scenarios {
  options = each("--help", "--seed", "--seed x", "--level silly", "--level easy --two-players")
  with_game(() => {
    expect too_wide_in(run_command(options)) == []
    expect too_wide_in(run_command("--seed {"9".repeat(100)}")) == []
  })
}

test "a wrong option is refused" with scenarios {
  with_game(() => {
    expect run_command("--seed x").exit_code == 2
    expect run_command("--level silly").exit_code == 2
    expect run_command("--level easy --two-players").exit_code == 2
    expect run_command("--help").stdout.contains("--seed")
  })
}
