// What a notebook says about the rest of the day, if each of its rules is equally likely.
import ./notebook { Notebook }
import ./rule { History, Number }
import ./waiting

// An average wait. Minutes would round small differences away.
pub type WaitSeconds = Int where 0 <= it <= waiting.hopeless_minutes * 60

// One wait less another.
pub type SavingSeconds = Int
  where -waiting.hopeless_minutes * 60 <= it <= waiting.hopeless_minutes * 60

// `days` has the whole day as each candidate rule would play it out.
pub type Forecast { days: List<History> } where days.size > 0

pub fn Forecast.new(notebook: Notebook, shown: History) -> Forecast {
  require notebook.candidates.size > 0

  Forecast { days: notebook.candidates.map(rule => rule.finish_day(shown)) }
}

pub fn Forecast.wait_seconds(self, ticket: Number) -> WaitSeconds {
  claim never panics

  @days.sum(day => waiting.minutes(ticket, day)) * 60 / @days.size
}

// Says whether every rule makes the same remaining calls.
pub fn Forecast.is_settled(self) -> Bool { @days.all(day => day == @days[0]) }

// The seconds that someone can expect to save by a swap, which are negative if it's a bad one.
pub fn Forecast.saving_seconds(self, gives: Number, gets: Number) -> SavingSeconds {
  @wait_seconds(gives) - @wait_seconds(gets)
}

// The minutes that a swap is sure to save or lose. Returns none if the rules disagree about that.
pub fn Forecast.settled_saving_minutes(self, gives: Number, gets: Number) -> Int? {
  saving = waiting.saving_minutes(gives, gets, @days[0])
  if @days.all(day => waiting.saving_minutes(gives, gets, day) == saving) { saving } else { none }
}
