// A slow model of which questions a run with a file of answers buys.
import ../rig/servers { Edition }

pub data Bought { edition: Edition, names: List<Text> }

// What a run with a file should buy and take from the file, and the edition that it should end in.
pub data Forecast { edition: Edition?, bought: List<Bought>, from_file: Int, is_complete: Bool }

// `due` has, for each edition, the questions of a run with no file and no limit. `editions` has the
// edition of each bought answer in turn, and the last is for all the rest.
pub fn forecast(
  file: [Bought],
  due: Map<Edition, List<List<Text>>>,
  editions: [Edition],
  allowance: Int,
) -> Forecast {
  var edition = if allowance == 0 { file.last()?.edition } else { none }
  var bought = List<Bought>(), from_file = 0, at = 0, must_buy = false
  while due[edition else editions[0]].get(at) is some(names) {
    at += 1
    if not must_buy
        and (file + bought).any(
          kept => kept.edition == edition and Set.of(kept.names) == Set.of(names)
        ) {
      from_file += 1
      continue
    }

    if bought.size == allowance {
      return Forecast { edition, bought, from_file, is_complete: false }
    }

    today = editions[min(bought.size, editions.size - 1)]
    must_buy = (edition else file.last()?.edition) is some(previous) and previous != today
    bought.push(Bought { edition: today, names })
    if edition is not none and edition != today { at = 0 }
    edition = today
  }

  Forecast { edition, bought, from_file, is_complete: true }
}
