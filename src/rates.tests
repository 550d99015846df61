// Judges a printed rate by reading it back, in whole numbers.

pub fn is_rate(printed: Str, people: Int, cents: Int) -> Bool {
  if cents == 0 { return printed == "free" }
  if people == 0 { return printed == "0.00" }
  digits = printed.replace(",", "").replace(".", "").to_int() else return false
  if i128(people) * 1000 < cents { return is_small_rate(printed, digits, people, cents) }

  // A rate that's halfway between two hundredths may be printed as either.
  printed == "{(digits / 100).with_commas()}.{(digits % 100).zero_pad(2)}"
    and 2 * (i128(digits) * cents - i128(people) * 100_00).abs() <= cents
}

fn is_small_rate(printed: Str, digits: Int, people: Int, cents: Int) -> Bool {
  places = printed.size - 2
  if digits is not 10..=99 or printed != "0.{digits.zero_pad(places)}" { return false }

  // These are in hundredths of the last place. The number before 10 is 9.9, and not 9.
  lowest = if digits == 10 { 995 } else { digits * 100 - 50 }
  too_high = digits * 100 + 50
  var scaled = i128(people) * 100 * 100
  for _ in 0..places { scaled *= 10 }
  i128(lowest) * cents <= scaled < i128(too_high) * cents
}
