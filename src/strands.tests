import ./tangles

// Returns the line numbers in each tangle, after two races that have lines 1 to 4.
fn arranged(rest: Str) -> Text {
  var paths = Paths.new()
  races = "0 1 rename w/a w/y; 0 1 rename w/b w/y; 2 3 rename w/c w/z; 2 3 rename w/d w/z; "
  log = changes.parse(edit paths, (races + rest).replace(";", "\n"))
  arrange(paths, log, tangles.split(paths, log)).tangles
    .map(tangle => tangle.map(step => "{log[step.change].line}").join(""))
    .join(" ")
}

test arranged {
  ""                               => "12 34"
  "4 4 delete w/y; 5 5 delete w/z" => "12 5 34 6"
  "4 4 delete w/y; 5 5 delete w/z; 6 6 delete w" => "12 5 34 6 7"
  "4 4 link w/y k; 5 5 rename k m; 6 6 delete m" => "12 5 6 7 34"
  "4 4 rename w v; 5 5 delete v/y" => "12 34 5 6"
  "4 4 rename w/y t; 5 5 rename w/z t; 6 6 delete t" => "12 34 5 6 7"
  "4 4 rename w/y t; 5 5 delete t; 6 6 rename w/z t" => "12 5 6 34 7"
}
