// These tests run the real main on a simulated machine.
import server/scenarios { becomes_true, run_command, start_command }

fn with_game(scene: fn()) { scenarios.run(main, autostart: false, scene) }

test "the game answers each line as it arrives" with scenarios {
  with_game(() => {
    game = start_command("", has_terminal: true)
    expect becomes_true(1s, () => game.stdout().ends_with("> "))
    game.type_text("Bruno, how did he get it?\r")
    expect becomes_true(1s, () => game.stdout().contains("BRUNO: Won it at cards!"))
    game.type_text("go on\r")
    expect becomes_true(1s, () => game.stdout().contains("BRUNO: Three in the morning."))
    game.type_text("quit\r")
    expect game.wait_for_exit(1s) == 0
  })
}

test "the end of the input is the same as quitting" with scenarios {
  with_game(() => {
    ended = run_command("--seed 1", input: "Ida\n")
    expect ended.exit_code == 0 and ended.stdout.contains("You slip away.")
    expect ended == run_command("--seed 1", input: "Ida\r\nquit\nBruno\n")
  })
}

test "a bad option exits with 2" with scenarios {
  with_game(() => { expect run_command("--seed piano").exit_code == 2 })
}

const readme: [u8] = embed "../README.md"

test "the game in README.md prints as shown" with scenarios {
  shown = readme.utf8_lossy().split_text("```\n").map(part => "{part}")[1]
  typed = shown.lines().filter_map(line => { "{try line.strip_prefix("> ")}\n" }).join("")
  printed = shown.lines().filter(line => not line.starts_with("> ")).join("\n")
  with_game(() => {
    stdout = run_command("--seed 3", input: typed).stdout
    expect stdout.trim_end().ends_with("or \"help\" for more.\n\n{printed.trim_end()}")
  })
}
