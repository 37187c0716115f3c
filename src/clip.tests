import ./robot { Robot, at }

fn cut_from(source: Robot, stop: Int, max_drift: Duration = 10m) -> Clip {
  log = source.files.map(file => file.text).join("")
  tolerance = Tolerance { max_drift, max_probe_bytes: 1 << 20 }
  cut(
    source.manifest().startups(),
    Window.around(at(stop)),
    tolerance,
    span => copy log.bytes[span.start..span.end],
  )
}

// Time moves in tens of seconds, so that records and restarts often fall on a window's edge.
type Event = log | log_trace | wait | restart | lose_power | restart_with_clock_set_back
type Events = List<Event> where it.size <= 50
type Tens = Int where -4 <= it <= 12

test "a clip holds what the robot logged within 30 seconds of the stop" (
  events: Events,
  tens: Tens,
) {
  var source = Robot {}
  for event in events {
    match event {
      :log => source.log("record {source.written.size}")
      :log_trace => source.log("panic{"\n  at drive".repeat(300)}")
      :wait => source.now += 10
      :restart => source.restart()
      :lose_power => {
        source.write("[{source.now - source.started}.000] power fai")
        source.restart()
      }
      :restart_with_clock_set_back => {
        source.now = max(source.now - 10, source.started)
        source.restart()
      }
    }
  }

  expect cut_from(source, tens * 10).contents().utf8_lossy() == source.expected_clip(tens * 10)
}

test "records with the same timestamp get the time of their own startup" {
  var source = Robot {}
  source.write("[5.25] first\n[6.0] power fai")
  source.now = 20
  source.restart()
  source.write("[5.250001] second\n")

  expect cut_from(source, 10).contents().utf8_lossy()
    == "2027-03-01T08:00:05.250000Z [5.25] first\n2027-03-01T08:00:25.250001Z [5.250001] second\n"
}

test "a clip is only complete if the log goes past both edges" {
  var source = Robot { now: 100 }
  source.run_until(201)

  stop = each(-100, 50, 130, 131, 169, 170, 500)
  clip = cut_from(source, stop)
  expect clip.covers_start == (stop > 130) and clip.covers_end == (stop < 170)
}

test "a window in which the robot was off is complete and empty" {
  var source = Robot {}
  source.run_until(100)
  source.now = 500
  source.restart()

  expect cut_from(source, 300) == Clip { entries: [], covers_start: true, covers_end: true }
}

test "a startup whose clock ran fast is searched as far as the drift allows" {
  var source = Robot {}
  source.run_until(200)
  source.now = 100
  source.restart()
  source.run_until(300)

  expect cut_from(source, 150, max_drift: 20s).entries.size == 122
  expect cut_from(source, 150, max_drift: 19s).entries.size == 61
}

test "a startup that has been rotated away isn't taken for one that logged nothing" {
  var source = Robot { now: 1000 }
  source.restart()
  source.now = 3000
  source.restart()
  source.now = 5000
  source.run_until(5100)

  expect not cut_from(source, each(2000, 4000, 5010)).covers_start
  expect cut_from(source, 5050).is_complete()
}
