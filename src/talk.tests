import ./samples { after_calls }

test "a call says who is served" {
  expect call(after_calls(1)) == "\n4:05  Now serving 61. Ada goes up to the counter."
  expect call(after_calls(2)) == "\n4:10  Now serving 71. That's yours!"
  expect call(after_calls(5)) == "\n4:25  Now serving 02. Nobody stirs."
}
