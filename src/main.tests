// These tests run the real main on a simulated machine.
import server/scenarios { run_command }

fn with_game(scene: fn()) { scenarios.run(main, autostart: false, scene) }

test "a case's number decides its timetable" with scenarios {
  with_game(() => {
    expect run_command("--case 7").stdout.contains("THE TIMETABLE")
    expect run_command("--case 7") == run_command("--case 7")
    expect run_command("--case 7") != run_command("--case 8")
  })
}

test "a wrong option exits with 2" with scenarios {
  with_game(() => {
    expect run_command(each("--case 0", "--case x", "extra")).exit_code == 2
  })
}
