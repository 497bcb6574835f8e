// What a walker said that it saw, and when.
import ./changes { parse_time }
import ./lines { BadInput, BadRecord }
import ./paths { PathId, Paths, top }
import ./timeline { Period }

pub data Sighting { line: Int, time: Int }

// Some walkers report the top of the tree and some don't, so it's left out.
pub data Report { walk: Period, sightings: Map<PathId, List<Sighting>> }

pub fn Report.times_reported(self, path: PathId) -> Size { @sightings.get(path)?.size else 0 }

// Reads `begin TIME`, then lines of `TIME PATH`, and then `end TIME`.
pub fn parse(edit paths: Paths, input: [u8]) -> Report {
  var begin: Int? = none, walk: Period? = none, latest = Int.min_value()
  var sightings = Map<PathId, List<Sighting>>()
  lines.each_record(input, (line, fields) => {
    if walk is not none {
      fail BadRecord { problem: "nothing may follow the end of the walk" }
    }

    began = begin else {
      begin = parse_begin(fields)
      return
    }

    [first, second] = fields else fail BadRecord { problem: "expected TIME PATH, or end TIME" }
    if first == "end".bytes {
      end = parse_time(second)
      if end < began { fail BadRecord { problem: "the walk ends before it begins" } }
      if end < latest {
        fail BadRecord { problem: "the walk ends before a path is reported" }
      }

      walk = Period { begin: began, end }
    } else {
      time = parse_time(first)
      if time < began {
        fail BadRecord { problem: "this is reported before the walk begins" }
      }

      latest = max(latest, time)
      path = paths.parse(second)
      if path != top {
        sightings.get_or_insert(path, []).push(Sighting { line, time })
      }
    }
  })

  // Without this, a report that was cut short would look like a walker's omissions.
  whole = walk else fail BadInput { line: none, problem: "the report has no `end TIME` line" }
  Report { walk: whole, sightings }
}

fn parse_begin(fields: [[u8]]) -> Int {
  if fields is [word, time] and word == "begin".bytes { return parse_time(time) }
  fail BadRecord { problem: "expected begin TIME" }
}
