import ./inputs { Inputs }

// Returns the line numbers in each tangle, for a log that begins with just the folder w.
fn scheduled(log_text: Str, small_tangle: Size = 0) -> Text {
  Inputs { paths, first, log, last } = Inputs("folder - w", log_text, "")
  var schedule = Schedule(tangles.split(paths, log), small_tangle)
  schedule.arrange_from(0, paths, Tree.new(paths, first), log, [], last)
  schedule.tangles.map(tangle => tangle.map(step => "{log[step.change].line}").join("")).join(" ")
}

// The two races have lines 1 to 4.
fn with_races(rest: Str) -> Text {
  scheduled(
    "0 1 rename w/a w/y; 0 1 rename w/b w/y; 2 3 rename w/c w/z; 2 3 rename w/d w/z; {rest}"
  )
}

test with_races {
  ""                                         => "12 34"
  "4 4 delete w/y; 5 5 delete w/z"           => "12 5 34 6"
  "4 4 delete w/y; 5 5 delete w/z; 6 6 delete w" => "12 5 34 6 7"
  "4 4 link w/y k; 5 5 rename k m; 6 6 delete m" => "12 5 6 7 34"
  "4 4 rename w v; 5 5 delete v/y"           => "12 34 5 6"
  "4 4 rename w/y t; 5 5 rename w/z t; 6 6 delete t" => "12 34 5 6 7"
  "4 4 rename w/y t; 5 5 delete t; 6 6 rename w/z t" => "12 5 6 34 7"
  "4 4 delete w/y; 4 4 delete w/z; 4 4 delete w" => "12 5 34 6 7"
  "4 4 delete w/y; 4 4 delete w/z; 0 9 delete w" => "12 5 34 6 7"
  "0 9 delete w; 0 9 create folder w"        => "125634"
  "7 8 create folder d; 7 8 create file d/x" => "12 34 56"
}

test "a linked file is finished with right after its race, wherever its other name has gone" {
  expect with_races("-2 -2 link k w/a; 4 4 delete k") == "5 12 6 34"
  expect with_races("-2 -2 link d/k w/a; -1 -1 rename d e; 4 4 delete e/k") == "5 6 12 7 34"
  expect with_races("-2 -2 link k w/a; -1 -1 rename k m; 4 4 create file k") == "5 6 12 34 7"
}

test "a folder's create and delete don't hold its races together, unless it was there before" {
  races = "1 2 rename a d/y; 1 2 rename b d/y; 1 2 rename c d/z; 1 2 rename e d/z"
  log = "{races}; 1 2 create folder d; 1 2 delete d"
  expect scheduled(log) == "5 12 34 6"
  expect scheduled(log, small_tangle: 6) == "123456"
  expect scheduled("{log}; 0 0 create folder d") == "7 123456"
  expect scheduled("{log}; 0 0 rename w d") == "7 123456"
}
