import ./samples { flat_sky }

// Returns the shares for a day that's clear, except that it has this light in these hours.
fn shares_with(changes: [(Int, Int)]) -> List<LightShares> {
  var logged = copy flat_sky
  for (hour, light) in changes { logged[hour] = F64(light) }
  possible_shares(logged, flat_sky)
}

fn clocks_kept(changes: [(Int, Int)]) -> Int { shares_with(changes).size }

test "an hour's light is a share of a clear sky's, whether it's dull or bright" {
  var shares = flat_sky.map(light => light / 600.0)
  expect shares_with([]) == [shares]
  shares[8] = 0.25
  shares[9] = 1.5
  expect shares_with([(8, 150), (9, 900)]) == [shares]
}

test "a clock is possible until an hour has half as much again as a clear sky, and 25 more" {
  // A fast clock would put hour 7's light before dawn, and a slow one hour 16's after dusk.
  expect clocks_kept([(each(7, 16), 26)]) == 1 and clocks_kept([(each(7, 16), 25)]) == 2
  expect clocks_kept([(7, 25), (16, 25)]) == 3
  expect clocks_kept([(12, 925)]) == 1
}

test "if no clock is possible, all three are kept" {
  expect clocks_kept([(12, 926)]) == 3 and clocks_kept([(6, 26), (17, 26)]) == 3
}
