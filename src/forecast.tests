import ./rule { Slot }
import ./samples { sample }

fn knowing(slots: [Slot]) -> Notebook {
  var notebook = Notebook()
  for slot in slots { notebook = notebook.knowing(slot, sample.step(slot)) }
  notebook
}

test "someone who knows the whole rule knows every wait" {
  forecast = Forecast(knowing(Slot.all), [11])  // The day begins 18, 26, 33.
  expect forecast.wait_seconds(18) == 5 * 60
  expect forecast.wait_seconds(33) == 15 * 60
  expect forecast.saving_seconds(gives: 33, gets: 18) == 10 * 60
  expect forecast.saving_seconds(gives: 18, gets: 25) == -85 * 60
}

test "a wait is the average over the rules that are left" {
  // Only the last call is left. It's 18, unless the clerk skips multiples of 6 or of 9.
  shown: History = [80, 81, 82, 83, 84, 85, 86, 87, 88, 89, 90, 11]
  forecast = Forecast(knowing([:add, :flip, :jump]), shown)
  expect forecast.wait_seconds(18) == (4 * 60 + 2 * 90) * 60 / 6
  expect forecast.wait_seconds(19) == (2 * 60 + 4 * 90) * 60 / 6
}

test "whoever is told the skip knows that its multiples are hopeless" {
  forecast = Forecast(knowing([:skip]), [11])
  expect forecast.wait_seconds(20) == 90 * 60
  expect forecast.wait_seconds(21) < 90 * 60
}
