// An answer that can't be true along with the ones before it.
import ./outlets { Name }
import ./planner { People }

// The planner finds the first three, and the file of answers finds the last.
pub type Clash =
  | reach_fell(from: People, to: People)
  | reach_with_outlet_fell(from: People, to: People)
  | gain_grew(from: People, to: People)
  | differs_from_file(edition: Name, kept: People, bought: People)

// `outlet` is the one that was being asked about, and `questions` are those whose answers can't all
// be true.
pub data Contradiction { outlet: Name, clash: Clash, questions: List<List<Name>> }
