fn elapsed(stamps: [Str]) -> Text? {
  var all = Stamps.new()
  for at, stamp in stamps { all.add(at + 1, stamp) }
  all.between(:start(1), :start(stamps.size))
}

expect elapsed(["06:04:29.338847", "06:05:30.5"]) == "61.161153"
expect elapsed(["23:59:59", "", "00:00:01"]) == "2.000000"
expect elapsed(["1799215469.413383999", "1799215470.413"]) == "0.999617"
expect elapsed(["0.000000", "0.25", "1.5"]) == "1.750000"
expect elapsed(["", "06:04:29"]) is none
expect elapsed(["06:04:29", "06:04:28"]) is none
