import ./window { Bound }

pub fn touch(earliest: Int, latest: Int, gain: Int) -> Touch {
  window = Window {
    earliest: Bound { time: earliest, set_by: 0 },
    latest: Bound { time: latest, set_by: 0 },
  }

  Touch { step: Step { change: 0, window }, gain }
}

// Draws the instants from 0 to 9.
fn drawn(timeline: Timeline) -> Text {
  List
    .filled_by(10, time => match timeline.during(Period { begin: time, end: time }) {
      :impossible => "."
      :possible => "?"
      :certain => "#"
    })
    .join("")
}

test "a path is only possible while it may be coming or going" {
  expect drawn(Timeline.new(true, 1, [])) == "##########"
  expect drawn(Timeline.new(false, 1, [])) == ".........."
  expect drawn(Timeline.new(false, 1, [touch(6, 7, -1), touch(1, 2, 1)])) == ".??###??.."
  expect drawn(Timeline.new(false, 1, [touch(1, 7, 1), touch(3, 4, -1)])) == ".???????.."
}

test "a path that's replaced isn't certain at that moment" {
  expect drawn(Timeline.new(true, 1, [touch(4, 4, -1), touch(4, 4, 1)])) == "####?#####"
}

test "a path that only some histories have is possible" {
  expect drawn(Timeline.new(false, 3, [touch(1, 1, 2), touch(5, 5, 1)])) == ".?????####"
}

test "a period is certain or impossible only if all of it is" {
  timeline = Timeline.new(false, 1, [touch(3, 3, 1), touch(7, 7, -1)])
  expect timeline.during(Period { begin: 4, end: 6 }) == :certain
  expect timeline.during(Period { begin: 8, end: Int.max_value() }) == :impossible
  expect timeline.during(Period { begin: each(0, 3), end: each(3, 6, 9) }) == :possible
  expect timeline.during(Period { begin: 4, end: 7 }) == :possible
}

test "the spans cover each instant once, and say what holds at it" (
  times: List<(Int, Int)>,
  time: Int,
) {
  var touches = List<Touch>()
  for at, (one, other) in times {
    touches.push(touch(min(one, other), max(one, other), if at % 2 == 0 { 1 } else { -1 }))
  }

  timeline = Timeline.new(false, 1, touches)
  for instant in [time] + times.flat_map(((one, other)) => [one, other]) {
    covering = timeline.spans().filter(span => span.period.begin <= instant <= span.period.end)
    expect covering.map(span => span.existence)
      == [timeline.during(Period { begin: instant, end: instant })]
  }
}
