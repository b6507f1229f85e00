// Decides what staff should do about a wine that's still awaited: what to have the estate fill, and
// whether to assign the stock first.
//
// Someone who has agreed to loose bottles still takes the next case if their turn waits for it, and
// another line may need that case. Assigning now gives them loose bottles from the stock instead.
import ./assigning { Wanted }
import ./rationing
import ./sizes { Bottles, CaseSizes }
import ./stock { BySize }

// What a wine's paid lines are owed, in rank order, and the wine that there is for them.
pub data Outlook { lines: List<Wanted>, stocks: BySize, per_case: CaseSizes, to_come_ml: Size }

// `filled` is what the estate has to add, counted after the assignment if one is advised.
pub data Advice { assigns_first: Bool, filled: Bottles }

pub fn Outlook.advice(self) -> Advice {
  (waiting, assigned) = (@forecast(), @once_assigned().forecast())
  if assigned.is_better_than(waiting) {
    Advice { assigns_first: true, filled: assigned.filled }
  } else {
    Advice { assigns_first: false, filled: waiting.filled }
  }
}

// How things would stand after an assignment with `hold_back=false`.
fn Outlook.once_assigned(self) -> Outlook {
  var after = copy self
  for at, given in assigning.assign(edit after.stocks, @lines, @per_case, awaits_more: false) {
    after.lines[at].owed = @lines[at].owed_after(given, @per_case)
  }

  after
}

// The bottles that the estate has to add, and the volume that each line would then go without.
data Forecast { filled: Bottles, short_ml: List<Int> }

fn Outlook.forecast(self) -> Forecast {
  granted = rationing.ration(@lines, @stocks, @per_case, @to_come_ml)
  Forecast {
    filled: rationing.total_filled(granted),
    short_ml: List.filled_by(granted.size, at => @lines[at].owed.ml() - granted[at].count.ml()),
  }
}

// Lists compare by their first difference, so the first line in rank order that's affected decides.
fn Forecast.is_better_than(self, other: Forecast) -> Bool { @short_ml < other.short_ml }
