// These are small, so that periods often overlap or touch.
type Second = Int where 0 <= it < 20
type Length = Int where 1 <= it <= 5

test "a fault ends at the first moment that no period covers" (spells: List<(Second, Length)>) {
  periods = spells.map(((start, length)) => Period {
    from_s: Seconds(start),
    until_s: Seconds(start + length),
  })

  for now in 0..30 {
    var free = Seconds(now)
    while periods.any(period => period.covers(free)) { free += 1 }
    expect Spells(periods).end(Seconds(now)) == if free == Seconds(now) { none } else { some(free) }
  }
}
