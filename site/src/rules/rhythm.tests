fn lifts(edit rhythm: Rhythm, steps: Size) -> List<Int> {
  List.filled_by(steps, _ => {
    rhythm.step()
    rhythm.lift()
  })
}

fn highest(lifts: [Int]) -> Int { lifts.max() else panic("there are some") }

test "bobbers bob 3.5 times a second for 25 seconds, and have eased to a stop by 30" {
  var rhythm = Rhythm()
  rhythm.start()
  seen = lifts(edit rhythm, 30 * 120)
  expect List.filled_by(24 * 120, i => seen[120 + i] <= 0 < seen[121 + i]).count(it => it) == 84
  expect highest(seen[25 * 120..][..35]) > 990 and not rhythm.is_running()

  last = seen.find_last_where(lift => lift != 0) else panic("they ran")
  expect 100 < highest(seen[last - 34..]) < 600
}

test "stopped, they ease to rest within a second" {
  var rhythm = Rhythm()
  rhythm.start()
  _ = lifts(edit rhythm, each(60, 600, 617))
  rhythm.stop()
  seen = lifts(edit rhythm, 120)
  expect highest(seen[..35]) > highest(seen[35..]) and not rhythm.is_running()
}
