// These tests run the real main on a simulated machine.
import server/scenarios { run_command }

fn with_game(scene: fn()) { scenarios.run(main, autostart: false, scene) }

test "a seed chooses the city" with scenarios {
  with_game(() => {
    expect run_command("--seed 1") == run_command("--seed 1")
    expect run_command("--seed 1") != run_command("--seed 2")
  })
}

test "a wrong option is refused" with scenarios {
  with_game(() => {
    expect run_command(each("--seed x", "--seed -1", "--what")).exit_code == 2
  })
}
