// The command line. The tests that play games are in games/.
import server/scenarios { run_command }
import ./games/helpers { with_game }

with scenarios

test "a case's number decides its timetable" {
  with_game(() => {
    expect run_command("--case 7").stdout.contains("THE TIMETABLE")
    expect run_command("--case 7") == run_command("--case 7")
    expect run_command("--case 7") != run_command("--case 8")
  })
}

test "a random case is the one that its number gives" {
  with_game(() => {
    printed = run_command("").stdout
    (_, some(number)) = printed.cut_last(' ') else panic("the last word is the case's number")
    expect run_command("--case {number.trim().trim_suffix(".")}").stdout == printed
  })
}

test "a wrong option exits with 2" {
  with_game(() => {
    expect run_command(each("--case 0", "--case x", "extra")).exit_code == 2
  })
}

test "case 0 is refused by the option's name, and no game is printed" {
  with_game(() => {
    outcome = run_command("--case 0")
    expect outcome.stdout == "" and outcome.stderr.contains("--case")
  })
}
