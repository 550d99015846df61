// A slow model of which answers a contradiction rests on.

// Returns the outlets of each answer that clashes with the last one, by what the reason says.
pub fn clashing(reason: Str, questions: [List<Text>]) -> List<List<Text>> {
  latest = questions[questions.size - 1]
  plan = latest[..latest.size - 1]
  if reason.contains("cut the reach") { return [latest, plan] }

  earlier = questions[..questions.size - 1].last_where(names => names.last() == latest.last())
    else panic("the outlet was asked about before")
  if reason.contains("as the plan grew") { return [latest, earlier] }
  [latest, plan, earlier, earlier[..earlier.size - 1]]
}
