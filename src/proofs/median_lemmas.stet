part of measurements

// In a sorted list, an item's position bounds how many are on each side of it.
proof fn position_gives_counts(times: [Positive], at: Int) {
  require 0 <= at < times.size
  require every i in 0..times.size {
    every j in i..times.size { times[i] <= times[j] }
  }

  claim times.count(time => time < times[at]) <= at < times.count(time => time <= times[at])
  claim times.count(time => time > times[at])
    < times.size - at
    <= times.count(time => time >= times[at])
}
