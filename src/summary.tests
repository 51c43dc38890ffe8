test "a percentile is the least time that covers its share" (times: List<u16>, share: Share) {
  found = Times.new(times.map(time => Int(time))).percentile(share)
  covering = times.filter(limit => {
    times.count(time => time <= limit) * 1_000_000 >= times.size * share
  })

  expect found == covering.min().map(time => Int(time))
}

test "one slow time in a thousand is just past the 99.9th percentile" {
  times = Times.new(List.filled(999, 1) + [5001])
  expect times.percentile(999_000) == 1 and times.percentile(999_001) == 5001
  expect times.mean() == 6
}

test "a mean doesn't overflow, and no times have none" {
  expect Times.new(List.filled(9, 1 << 61)).mean() == 1 << 61
  expect Times.new([]).mean() is none
}
