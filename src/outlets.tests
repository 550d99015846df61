fn addition(name: Name, gain: Gain, price: Dollars) -> Addition {
  Addition { outlet: Outlet { name, price }, gain }
}

fn beats(a: Addition, b: Addition) -> Bool { is_better(a, b) and not is_better(b, a) }

test "people per dollar decide, and not people or dollars alone" {
  expect beats(addition("z", 30, 10), addition("a", 50, 20))
  expect beats(addition("z", 70, 20), addition("a", 30, 10))
}

test "a tie goes to the first name" {
  expect beats(addition("a", 10, 3), addition("b", 30, 9))
  expect beats(addition("a", 30, 9), addition("b", 10, 3))
  expect beats(addition("Zine", 1, 1), addition("eNews", 1, 1))
}

test "a free outlet beats any that costs money, and ties with another free one" {
  expect beats(addition("z", 1, 0), addition("a", Int.max_value(), 0.01))
  expect beats(addition("a", 1, 0), addition("b", 1000, 0))
}

test "the largest numbers are compared exactly" {
  most = Int.max_value()
  expect beats(
    addition("z", most - 1, Usd.units(most - 2)),
    addition("a", most, Usd.units(most - 1)),
  )
}
