import ./robot { Robot, at, clip_of }

fn cut_from(
  source: Robot,
  stop: Int,
  max_drift: Duration = 10m,
  max_disorder: Disorder = 0s,
  margins: Margins = Margins { before: 30s, after: 30s },
) -> Clip {
  listed = source.manifest()
  tolerance = Tolerance { max_drift, max_disorder, max_probe_bytes: 1 << 20 }
  cut(listed.startups(), Window.around(at(stop), margins), tolerance, span => {
    listed.pieces(span).flat_map(piece => {
      file = source.files.first_where(each => each.name == piece.file.name)
        else panic("a piece is of a listed file")
      copy file.text.bytes[piece.span.start..piece.span.end]
    })
  })
}

// Time moves in tens of seconds, so that records and restarts often fall on a window's edge.
type Event =
  | log
  | log_trace
  | log_quotes
  | wait
  | run_a_while
  | restart
  | lose_power
  | restart_with_clock_set_back
  | rotate(Carried)
  | drop_oldest_file

type Carried = Int where 0 <= it <= 40
type Events = List<Event> where it.size <= 50

fn Robot.undergo(edit self, event: Event) {
  match event {
    :log => @log("record {@written.size}")
    :log_trace => @log("panic{"\n  at drive".repeat(300)}")
    :log_quotes => @log("[{@now - @started}.0]".repeat(8))
    :wait => @now += 10
    :run_a_while => for _ in 0..4 {
      @undergo(:log)
      @undergo(:wait)
    }
    :restart => @restart()
    :lose_power => {
      @write("[{@now - @started}.000] power fai")
      @restart()
    }
    :restart_with_clock_set_back => {
      @now = max(@now - 10, @started)
      @restart()
    }
    :rotate(carried) => @rotate(carried)
    :drop_oldest_file => @drop_oldest_file()
  }
}

fn robot_after(events: [Event]) -> Robot {
  var source = Robot {}
  for event in events { source.undergo(event) }
  source
}

// From a window that's before the robot's first startup to one that's after its last record.
fn stops_around(source: Robot) -> List<Int> {
  List.filled_by(source.now / 10 + 10, tens => (tens - 4) * 10)
}

test "a clip holds what the server has from within 30 seconds of the stop" (events: Events) {
  source = robot_after(events)
  for stop in stops_around(source) {
    expect cut_from(source, stop).contents().utf8_lossy() == clip_of(source.kept(), stop)
  }
}

test "wherever the oldest file begins, a clip only has records that the robot wrote" (
  events: [Event; 4],
) {
  for carried in 0..=40 {
    var source = robot_after(events)
    source.rotate(carried)
    while source.files.size > 1 { source.drop_oldest_file() }
    for entry in cut_from(source, source.now).entries {
      expect source.written.any(
        record => at(record.second) == entry.at and record.text.bytes == entry.record.text
      )
    }
  }
}

test "a complete clip lacks nothing that was dropped, or that's logged later" (events: Events) {
  source = robot_after(events)
  var later = copy source
  later.undergo(:run_a_while)

  for stop in stops_around(source) {
    clip = cut_from(source, stop)
    if clip.is_complete() {
      expect clip.contents().utf8_lossy() == later.expected_clip(stop)
    }
  }
}

test "a clip is complete if the log goes past both ends, whatever happened in between" (
  events: Events,
) {
  var source = Robot {}
  source.undergo(:run_a_while)
  source.rotate(carried: 30)  // The oldest file will begin inside a record.
  source.undergo(:run_a_while)
  source.drop_oldest_file()
  for event in events.filter(event => event is not :drop_oldest_file) { source.undergo(event) }
  source.undergo(:log)

  for stop in stops_around(source) {
    clip = cut_from(source, stop)
    expect clip.covers_start == (source.kept()[0].second < stop - 30)
    expect clip.covers_end == (source.now > stop + 30)
  }
}

// What happens to the robot, and how late the record that it then writes is.
data LateEvent { event: Event, lateness: Tens }

type Tens = Int where 0 <= it <= 2
type LateEvents = List<LateEvent> where it.size <= 25

// A record can't be from before its own startup.
fn Robot.log_late(edit self, seconds: Int) {
  now = @now
  @now = max(now - seconds, @started)
  @log("late record {@written.size}\n  at lift")
  @now = now
}

type Reach = Int where 0 <= it <= 12  // in tens of seconds

// Around every stop, the clip has what the server has. If it's complete, it also lacks nothing
// that was dropped, or that the robot logs next, however late.
fn expect_late_records(events: [LateEvent], allowed: Tens, before: Reach, after: Reach) {
  var source = Robot {}
  for LateEvent { event, lateness } in events {
    source.undergo(event)
    source.log_late(10 * min(lateness, allowed))
  }

  var later = copy source
  for tens in 0..=allowed { later.log_late(10 * tens) }
  later.undergo(:run_a_while)

  margins = Margins { before: 10s * before, after: 10s * after }
  for stop in stops_around(source) {
    clip = cut_from(source, stop, max_disorder: 10s * allowed, margins: margins)
    text = clip.contents().utf8_lossy()
    expect text == clip_of(source.kept(), stop, 10 * before, 10 * after)
    if clip.is_complete() {
      expect text == clip_of(later.written, stop, 10 * before, 10 * after)
    }
  }
}

test "a clip has the late records that the server has, and if it's complete, all that there are" (
  events: LateEvents,
  allowed: Tens,
) {
  expect_late_records(events, allowed, before: 3, after: 3)
}

test "a window of any length has what the server has, and if it's complete, all that there is" (
  events: LateEvents,
  allowed: Tens,
  before: Reach,
  after: Reach,
) {
  expect_late_records(events, allowed, before, after)
}

test "a restart that's just past the window covers its end, whatever the disorder" {
  var source = Robot {}
  source.run_until(131)
  source.restart()

  expect cut_from(source, 100, max_disorder: 5s).is_complete()
  expect not cut_from(source, 101, max_disorder: 5s).covers_end
}

test "records with the same timestamp get the time of their own startup" {
  var source = Robot {}
  source.write("[0.0] starting up\n[5.25] first\n[6.0] power fai")
  source.now = 20
  source.restart()
  source.write("[5.250001] second\n")

  expect cut_from(source, 10).contents().utf8_lossy()
    == "2027-03-01T08:00:05.250000Z [5.25] first\n2027-03-01T08:00:25.250001Z [5.250001] second\n"
}

test "a clip is only complete if the log goes past both edges" {
  var source = Robot { now: 100 }
  source.run_until(201)

  stop = each(-100, 50, 130, 131, 132, 169, 170, 500)
  clip = cut_from(source, stop)
  expect clip.covers_start == (stop > 131) and clip.covers_end == (stop < 170)
}

test "a window in which the robot was off is complete and empty" {
  var source = Robot {}
  source.run_until(100)
  source.now = 500
  source.restart()

  clip = cut_from(source, 300)
  expect clip.entries.is_empty() and clip.covers_start and clip.covers_end
}

test "a startup whose clock ran fast is searched as far as the drift allows" {
  var source = Robot {}
  source.run_until(200)
  source.now = 100
  source.restart()
  source.run_until(300)

  expect cut_from(source, 150, max_drift: 20s).entries.size == 122
  expect cut_from(source, 150, max_drift: 19s).entries.size == 61
}

test "a startup that has been rotated away isn't taken for one that logged nothing" {
  var source = Robot { now: 1000 }
  source.restart()
  source.now = 3000
  source.restart()
  source.now = 5000
  source.run_until(5100)

  expect not cut_from(source, each(2000, 4000, 5010)).covers_start
  expect cut_from(source, 5050).is_complete()
}

test "a timestamp that a dropped record quoted doesn't make a clip look complete" {
  var source = Robot { now: 100 }
  source.log("same fault as [1.000] wheel slip")
  source.rotate(carried: each(0..=source.files[0].text.size - 1))
  source.drop_oldest_file()
  source.run_until(200)

  expect not cut_from(source, 100).is_complete()
}

test "the tail of a dropped record is in no clip, and fails none" {
  var source = Robot { now: 100 }
  tail = "[{each(95, 900)}.000] wheel slip"
  source.log("same fault as {tail}")
  source.rotate(carried: tail.size + 1)
  source.drop_oldest_file()
  source.run_until(200)

  expect cut_from(source, 100).contents().utf8_lossy() == clip_of(source.kept(), 100)
  expect cut_from(source, 150).is_complete()
}

test "a clip isn't complete while a startup that isn't listed could have drifted into it" {
  var source = Robot {}
  source.run_until(200)
  source.now = 100
  source.restart()
  source.run_until(400)
  _ = source.restarts.remove(0)

  expect not cut_from(source, 150, max_drift: 20s).is_complete()
  expect cut_from(source, 151, max_drift: 20s).is_complete()
}

type Micros = Int where -(1 << 55) <= it <= 1 << 57  // years of four digits, on both sides of 1970

test "a clip's times read back to the microsecond, and line up" (micros: Micros) {
  moment = Moment.epoch() + 1us * micros
  text = with_microseconds(moment)
  expect time.parse(text) == moment and text.size == "2027-03-01T08:00:00.000000Z".size
}
