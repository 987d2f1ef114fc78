test relative_error {
  8, 8  => "none"
  0, 0  => "none"
  10, 8 => "+25.0%"
  0, 8  => "-100.0%"
}
