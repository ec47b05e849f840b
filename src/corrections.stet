// Chooses a correction for each signal.
import ./code { Code }
import ./groups { Groups }
import ./pauli { Pauli }

pub type Table { pub readonly code: Code, pub readonly by_signal: List<Pauli> }

// Returns the table that fails least as the noise rate nears zero. There, one error outweighs any
// number of heavier ones, so the likeliest group is the one whose counts come last in list order.
pub fn for_low_noise(groups: Groups) -> Table {
  var by_signal = List<Pauli>()
  for candidates in groups.by_signal {
    counts = candidates.keys().max() else panic("independent checks can give every signal")
    by_signal.push(candidates[counts])
  }

  Table { code: groups.code, by_signal }
}

pub fn Table.correction_for(self, error: Pauli) -> Pauli { @by_signal[@code.signal(error)] }
