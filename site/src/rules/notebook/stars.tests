import ../helpers { stars_after }

test "a word is learned when it's right on two days, until it's missed" {
  expect stars_after([
    ("cat", :recall, 0s),
    ("cat", :recall, 2h),
    ("cat", :recall, 16h),
    ("kat", :recall, 17h),
  ]) == [1, 1, 2, 0]
}
