fn shown_for(fraction: F64) -> Text { of_share(fraction).shown() }

test shown_for {
  0.0     => "0.0%"
  0.00049 => "0.0%"
  0.0625  => "6.3%"
  0.0015  => "0.1%"
  0.99996 => "100.0%"
  1234.5  => "123450.0%"
}

test "two shares are equal just if they're printed alike" (a: u16, b: u16) {
  (first, second) = (of(a, 65_535), of(b, 65_535))
  expect (first == second) == (first.shown() == second.shown())
  expect a > b or first <= second
}
