// The help, and how the lines that you type are read.
import server/scenarios { becomes_true, start_command }
import ./helpers { expect_lines, expect_totals, play, with_tool }

test "the welcome and the help give the prices" with scenarios {
  expect_lines(play("help\nquit\n"), [
    "To learn a visitor's step, type buy NAME. Your first purchase adds 5 minutes to",
    "your total, your second 10 and your third 15. Those come off the seller's total,",
    "  buy ada     buy a visitor's step, for 5 min, then 10, then 15",
  ])
}

test "the help lists the ledger" with scenarios {
  expect_lines(play("help\nquit\n"), ["  ledger      list the swaps and sales so far"])
}

test "the short forms do just what the long ones do" with scenarios {
  output = play("s 91 for 93\nb\n?\nh\nw\nw\nn\nw\ny\nn\nq\n")
  expect output == play("swap 91 93\nboard\nhelp\nhelp\nwait\nwait\nno\nwait\nyes\nno\nquit\n")
  expect output.ends_with("\nYou walk out of the office.\n")
}

test "a line may end with a carriage return and a newline, or with nothing" with scenarios {
  output = play(each("swap 45 87\r\n", "swap 45 87"), seed: 3)
  expect output == play("swap 45 87\n", seed: 3)
  expect_totals(output, [265, 405, 335, 335])
}

test "the prompt is shown before the program waits for your line" with scenarios {
  with_tool(() => {
    process = start_command("--seed 1")
    expect becomes_true(1s, () => process.stdout().ends_with("or help.\n"))
    expect not process.stdout().contains("Now serving")

    process.type_text("\n")
    expect becomes_true(1s, () => process.stdout().contains("Now serving 61."))

    process.type_text("quit\n")
    expect process.wait_for_exit(1s) == 0
    expect not process.stdout().contains("The rule was")
  })
}
