test "a time in words is right to a tenth of a second, and is zero only if the time is" {
  for time in -4500..=40_000 {
    figure = seconds(time).strip_suffix(" s")?.to_float() else panic("it's a number of seconds")
    expect (1000.0 * figure).is_near(F64(time), 50.001)
    expect (time, figure == 0.0) == (time, time == 0)
  }
}
