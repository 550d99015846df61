// A slow model of where a run with no file stops for want of questions.
import ../markets { Title }
import ../rig/reports { ran_out }

// Returns the questions that a run should spend, and why it should stop if it can't finish.
// `questions` are those of a run with no limit, in which the plan starts again at `restart_at`.
pub fn expected_stop(
  market: [Title],
  booked: [Text],
  budget_cents: Int,
  questions: [List<Text>],
  restart_at: Int,
  allowance: Int,
) -> (Int, Text?) {
  for spent, names in questions {
    (plan, candidate) = (names[..names.size - 1], names[names.size - 1])
    cost = market.filter(title => plan.has(title.name)).sum(title => title.cents)
    answered = questions[(if spent >= restart_at { restart_at } else { 0 })..spent]
    needed = market.count(title => {
      cost + title.cents <= budget_cents and not answered.any(asked => asked.has(title.name))
    })

    left = allowance - spent
    is_free = market.any(title => title.name == candidate and title.cents == 0)
    if left < needed and not is_free and not booked.has(candidate) {
      numbers = "needed: at least {needed}, left: {left}"
      return (spent, "too few questions to settle the next outlet ({numbers})")
    }

    if left == 0 { return (spent, ran_out) }
  }

  (questions.size, none)
}
