// The command line. The tests of play are in whole_games/, with a file for each subject.
import server/scenarios { run_command }
import ./referee
import ./whole_games/helpers { with_tool }

test "options" with scenarios {
  with_tool(() => {
    expect run_command("").stdout.contains("The rule was")
    expect run_command("--help").stdout.contains("--seed N")
    expect run_command("--seed soon").exit_code == 2
  })
}

test "a random game is the one that its number deals, and gives nothing away" with scenarios {
  with_tool(() => {
    output = run_command("").stdout
    closing = output.cut_text("comes down on game ").1 else panic("the day is played out")
    seed = closing.cut('.').0.to_int() else panic("the game has a number")
    referee.check_game(seed, "", output)
  })
}
