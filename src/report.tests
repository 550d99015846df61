import ./outlets { Gain, Outlet }
import ./rates { is_rate }

fn rate(gain: Gain, cents: Int) -> Text {
  people_per_dollar(Addition { outlet: Outlet { name: "a", price: Usd.units(cents) }, gain })
}

test rate {
  0, 30_00                                => "0.00"
  0, Int.max_value()                      => "0.00"
  0, 0                                    => "free"
  1234, 1_00                              => "1,234.00"
  104, 1000_00                            => "0.10"
  995, 10_000_00                          => "0.10"
  994, 10_000_00                          => "0.099"
  995, 100_000_00                         => "0.010"
  994, 100_000_00                         => "0.0099"
  145, 10_000_00                          => "0.015"
  1, 1000_00                              => "0.0010"
  1, Int.max_value()                      => "0.000000000000000011"
  Int.max_value() / 1000, Int.max_value() => "0.10"
  Int.max_value(), Int.max_value()        => "100.00"
}

type Readers = Int where 0 <= it <= 9999

test "a rate of any size is printed to the right place" (gain: Readers, price: u16) {
  for zeros in 0..=14 {
    cents = Int(price) * 10.pow(zeros)
    expect is_rate(rate(gain, cents), gain, cents)
  }
}
