import ./survey { parse }

test meters {
  0                  => "0.00000"
  -4_999_999         => "0.00000"
  -5_000_000         => "-0.00001"
  999_995_000_000    => "1.00000"
  -6_760_000_000_000 => "-6.76000"
}

test "fits are ranked by misfit for their length, and ties by line" {
  surveyed = parse("level a b 0.003 9000\nlevel a b -0.001\nlevel a b -0.001 250\nlevel a b 0")
  expect worst_fits(surveyed.network, [0, each(-9, 0, 9)], 3)
      .map(fit => surveyed.line_of(fit.index))
    == [3, 1, 2]
}
