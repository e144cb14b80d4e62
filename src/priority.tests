fn day(number: Int) -> Moment { Moment.epoch() + 24h * number }

// Applications 2 and 4 are notices, which expire on days 10 and 20.
fn blocking(number: Int, protected_by: Int?, now: Moment) -> List<Int> {
  notices = [Notice { number: 2, expires_at: day(10) }, Notice { number: 4, expires_at: day(20) }]
  blockers(notices, number, protected_by, now).map(notice => notice.number)
}

test "an application waits for each live notice that came before it" {
  expect blocking(1, none, day(0)) == []
  expect blocking(3, none, day(0)) == [2]
  expect blocking(5, none, day(0)) == [2, 4]
}

test "a notice stops blocking at the moment that it expires" {
  expect blocking(5, none, day(10) - 1us) == [2, 4]
  expect blocking(5, none, day(10)) == [4]
  expect blocking(5, none, day(3_000_000)) == []
}

test "a protected application takes its notice's place, but only while that's live" {
  expect blocking(5, 2, day(0)) == []
  expect blocking(5, 4, day(0)) == [2]
  expect blocking(5, 4, day(10)) == []
  expect blocking(5, 2, day(10)) == [4]
  expect blocking(5, 1, day(0)) == [2, 4]  // Its notice was withdrawn.
}

// This happens if the period is shortened between the two.
test "an earlier notice keeps its place even if it outlasts a later one" {
  notices = [Notice { number: 2, expires_at: day(5) }, Notice { number: 1, expires_at: day(30) }]
  expect blockers(notices, 3, 2, day(0)) == [notices[1]]
}
