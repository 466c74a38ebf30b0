import codec
import once { Limits, Server }
import random
import once/wire { Datagram, Faults, Wire }

const server_station = -1

// What a sensor keeps while it sleeps. Its memory starts out erased.
type Sensor { id: u32, boot_count: u32 = 0, retained: Save = [255; once.save_size] }

// The board of whichever sensor is awake, with a wire to a server that's swept once a second. The
// handler notes each reading, and answers at once.
unique type FakeBoard {
  id: u32 = 0,
  boot_count: u32 = 0,
  flash_writes: Int = 0,
  wrote_flash_at: MonotonicTime? = none,
  wire: Wire = Wire.new(1),
  server: Server<Int> = Server<Int>.new(1),
  next_sweep: MonotonicTime = MonotonicTime.distant_past() + 1s,
  runs: Map<List<u8>, Int> = Map(),
  // The server restarts as soon as it has started on one of these readings.
  crashes_on: Set<List<u8>> = Set(),
  // The handler never ends its job for one of these.
  hangs_on: Set<List<u8>> = Set(),
  // On a busy channel, there's always another packet to hear.
  is_busy: Bool = false,
  // Whatever a sensor sends before this time is lost.
  jammed_until: MonotonicTime = MonotonicTime.distant_past(),
  // The caller with this id makes a call while a sensor is writing to flash.
  rival: u32? = none,
  woke_at: MonotonicTime = MonotonicTime.distant_past(),
  // Every packet that a sensor has sent.
  tape: List<List<u8>> = [],
}

FakeBoard is Board {
  fn raise_boot_count(edit self, past: u32) -> u32 {
    if @rival.take() is some(id) { @serve_first_call(id, boot: 1, "rival") }
    @flash_writes += 1
    @wrote_flash_at = @wire.now
    @boot_count = max(@boot_count, past) + 1
    @boot_count
  }

  fn now(self) -> MonotonicTime { @wire.now }

  fn send(edit self, packet: [u8]) {
    if @wire.now >= @jammed_until { @wire.send(@id, server_station, packet) }
    @tape.push(copy packet)
  }

  fn listen(edit self, deadline: MonotonicTime) -> List<u8>? {
    if @wire.now - @woke_at > 10m { panic("the battery has run down") }
    if @is_busy and @wire.now >= deadline { @run_until(@wire.now + 100ms) }
    while @wire.now < deadline {
      if @step(deadline) is some(got) and got.target == @id { return got.bytes }
    }

    if @is_busy { copy "noise".bytes } else { none }
  }
}

// Runs up to the next arrival or sweep, but not past `limit`. Returns what arrives for a sensor.
fn FakeBoard.step(edit self, limit: MonotonicTime) -> Datagram? {
  if @wire.now >= @next_sweep {
    @server.sweep(@wire.now, (to, packet) => @wire.send(server_station, to, packet))
    @next_sweep = @wire.now + 1s
  }

  got = try @wire.receive(min(limit, @next_sweep))
  if got.target != server_station { return got }
  @serve(got.source, got.bytes)
  none
}

fn FakeBoard.serve(edit self, source: Int, packet: [u8]) {
  work = @server.receive(source, packet, (to, reply) => @wire.send(server_station, to, reply))
  job = work.run else return
  reading = copy (@server.request(job) catch _ { panic("the job is running") })
  @runs.increment(reading)
  if @crashes_on.has(reading) { return @restart_server() }
  if @hangs_on.has(reading) { return }
  @server.answer(job, "ok", (to, reply) => @wire.send(server_station, to, reply)) catch _ {
    panic("the job is running")
  }
}

// Hands the server a new caller's request, at once.
fn FakeBoard.serve_first_call(edit self, id: u32, boot: u32, reading: Str) {
  var caller = Caller.new(id, boot, server_boot: @server.boot)
  caller.start(reading, @wire.now, packet => @serve(id, packet)) catch _ { panic("it's idle") }
}

fn FakeBoard.restart_server(edit self) {
  @server = Server<Int>.new(@server.boot + 1, @server.limits)
}

// The sensors miss whatever is sent meanwhile. A long sleep is cut to its first and last two
// seconds, since the sweeps between them would find nothing to do.
fn FakeBoard.sleep(edit self, time: Duration) {
  end = @wire.now + time
  @run_until(min(@wire.now + 2s, end))
  @next_sweep = max(@next_sweep, end - 2s)
  @run_until(end)
}

fn FakeBoard.run_until(edit self, end: MonotonicTime) {
  while @wire.now < end { _ = @step(end) }
}

// Whether a late copy of any packet that has been sent would start a job.
fn FakeBoard.runs_a_late_copy(edit self) -> Bool {
  for packet in @tape {
    if @server.receive(0, packet, (_, _) => {}).run is not none { return true }
  }

  false
}

fn Sensor.report(edit self, edit board: FakeBoard, reading: Str) -> Outcome {
  board.id = @id
  board.woke_at = board.wire.now
  board.boot_count = @boot_count
  outcome = with Board = edit board { wake(@id, reading, edit @retained) }
  @boot_count = board.boot_count
  outcome
}

fn Sensor.expect_answer(edit self, edit board: FakeBoard, reading: Str) {
  expect @report(edit board, reading) == :answered(copy "ok".bytes)
  expect board.runs.get(reading) == 1
}

test "a sensor only writes to flash when it has no save" {
  var board = FakeBoard {}, sensor = Sensor { id: 7 }
  for reading in ["a", "b", "c"] {
    sensor.expect_answer(edit board, reading)
    expect board.flash_writes == 1
  }

  // The power fails during a call.
  var caller = Caller.restore(edit sensor.retained)
  caller.start("lost", board.wire.now, packet => board.wire.send(7, server_station, packet))

  sensor.expect_answer(edit board, "d")
  expect board.flash_writes == 2
}

test "a fleet whose limit on callers is raised late has every reading answered" {
  set_time_limit(120s)
  var board = FakeBoard {}, fleet = List.filled_by(4000 + 202 * 20, id => Sensor { id: u32(id) })
  for day in 0..=200 {
    for edit sensor in fleet[day * 20..day * 20 + 4000] { _ = sensor.report(edit board, "early") }
    board.sleep(24h)
  }

  board.server.raise_max_callers(100_000)
  expect not board.runs_a_late_copy()
  for day in [201, 202] {
    for edit sensor in fleet[day * 20..day * 20 + 4000] {
      before = board.flash_writes
      sensor.expect_answer(edit board, "{day} {sensor.id}")
      is_new = sensor.id >= day * 20 + 3980
      if day == 202 { expect (board.flash_writes > before) == is_new }
    }

    board.sleep(24h)
  }

  expect not board.runs_a_late_copy()
}

test "whoever was turned away before, a sensor is only refused while the server is full" (
  seed: u32,
) {
  set_time_limit(120s)
  var rng = random.new(seed)
  highest_boot = [0, 20, 0xffff_0000][rng.below(3)]
  var board = FakeBoard { server: Server<Int>.new(1, Limits { max_callers: u32(rng.below(3)) }) }
  var fleet = List.filled_by(rng.between(3000, 9000), n => Sensor {
    id: u32(n) * 1009,
    boot_count: u32(rng.between(0, highest_boot)),
  })

  var admitted = Set<u32>()
  for day in 0..4 {
    rng.shuffle(edit fleet)
    for edit sensor in fleet {
      if rng.chance(0.2) { continue }
      reading = "{day} {sensor.id}"
      if admitted.has(sensor.id) or admitted.size < board.server.limits.max_callers {
        before = board.flash_writes
        sensor.expect_answer(edit board, reading)
        expect board.flash_writes - before <= if admitted.has(sensor.id) { 0 } else { 2 }
        admitted.add(sensor.id)
      } else {
        expect sensor.report(edit board, reading) == :refused(:too_many_callers)
      }
    }

    board.server.raise_max_callers(board.server.limits.max_callers + u32(rng.below(3000)))
    expect not board.runs_a_late_copy()
  }
}

test "a sensor with no way in keeps its boot count and its save" {
  var board = FakeBoard { server: Server<Int>.new(1, Limits { max_callers: 0 }) }

  // Every mark that this id has is left at the last boot number.
  var last = Sensor { id: 7, boot_count: u32.max_value() - 1 }
  expect last.report(edit board, "too soon") == :refused(:too_many_callers)
  board.server.raise_max_callers(1)

  var sensor = Sensor { id: 7 }
  for _ in 0..2 {
    expect sensor.report(edit board, "shut out") == :refused(:boot_too_low(u32.max_value()))
    expect sensor.boot_count == 1 and board.runs.is_empty()
  }
}

// The server turned away a call with id 7 and boot 20, and now has room for one caller. Sensor 7
// has a save with boot 1.
fn sensor_with_low_boot() -> (FakeBoard, Sensor) {
  var board = FakeBoard { server: Server<Int>.new(1, Limits { max_callers: 0 }) }
  board.serve_first_call(7, boot: 20, "too soon")
  board.server.raise_max_callers(1)
  (board, Sensor { id: 7, boot_count: 1, retained: Caller.new(7, 1, server_boot: 1).save() })
}

test "a sensor that loses the last room on its way in needs no other boot count later" {
  var (board, sensor) = sensor_with_low_boot()
  board.rival = 8
  expect sensor.report(edit board, "first") == :refused(:too_many_callers)
  expect sensor.boot_count == 21 and not board.runs.has("first") and board.runs.has("rival")

  board.server.raise_max_callers(2)
  sensor.expect_answer(edit board, "second")
  expect board.flash_writes == 1
}

test "the call that takes the way in has its own minute" {
  var (board, sensor) = sensor_with_low_boot()
  board.jammed_until = board.wire.now + 20s
  board.hangs_on.add("stuck")
  expect sensor.report(edit board, "stuck") == :unknown(:timed_out)
  expect board.wrote_flash_at == board.woke_at + 21.002s
  expect board.wire.now - board.woke_at == 81.002s and board.runs["stuck"] == 1
}

test "a sensor whose save has no numbers left starts afresh at its next waking" {
  var board = FakeBoard {}, sensor = Sensor { id: 7, boot_count: 1 }
  sensor.retained.copy_from(try codec.from_hex("5307000000ffffffff0100000001000000efc6bffd"))
  expect sensor.report(edit board, "first") fails :out_of_numbers
  expect board.wire.sent == 0 and sensor.retained == [u8(0); once.save_size]

  sensor.expect_answer(edit board, "second")
  expect sensor.boot_count == 2 and board.flash_writes == 1 and board.wire.sent == 4
}

test "a restart while a sensor sleeps costs no reading, and one during its call is unknown" {
  var board = FakeBoard {}, sensor = Sensor { id: 7 }
  sensor.expect_answer(edit board, "before")
  board.restart_server()
  board.sleep(1h)
  sensor.expect_answer(edit board, "after")

  board.sleep(1h)
  board.crashes_on.add("during")
  expect sensor.report(edit board, "during") == :unknown(:server_restarted)
  expect board.runs["during"] == 1 and not board.runs_a_late_copy()
}

test "only a restart near its waking costs a sensor a reading, and none runs twice" (seed: u32) {
  var rng = random.new(seed), fleet = List.filled_by(4, id => Sensor { id: u32(id) })
  faults = Faults { loss: 0.2, repeat: 0.2, jitter: [0s, 1s][rng.below(2)] }
  var board = FakeBoard { wire: Wire.new(seed, faults) }, restarted_at = board.wire.now
  for turn in 0..60 {
    if rng.chance(0.2) {
      board.restart_server()
      restarted_at = board.wire.now
    }

    board.sleep([0s, 3s, 2m, 1h][rng.below(4)])
    edit sensor = fleet[rng.below(fleet.size)]
    reading = "reading {turn}"
    if rng.chance(0.1) {
      board.crashes_on.add(reading)
      expect sensor.report(edit board, reading) == :unknown(:server_restarted)
      restarted_at = board.wire.now
    } else if board.wire.now - restarted_at >= 2m {
      sensor.expect_answer(edit board, reading)
    } else {
      expect sensor.report(edit board, reading) is :answered(_) | :unknown(:server_restarted)
    }
  }

  expect board.runs.all((_, count) => count == 1) and not board.runs_a_late_copy()
}

test "a handler that never answers keeps a sensor awake for just a minute" {
  var board = FakeBoard {}, sensor = Sensor { id: 7 }
  board.hangs_on.add("stuck")
  expect sensor.report(edit board, "stuck") == :unknown(:timed_out)
  expect board.wire.now - board.woke_at == 60s and board.runs["stuck"] == 1

  // It has a good save, so it needs no new boot count.
  board.sleep(1h)
  sensor.expect_answer(edit board, "next")
  expect board.flash_writes == 1
}

test "whatever the server and the channel do, a sensor's call is over in a minute" (seed: u32) {
  var rng = random.new(seed), board = FakeBoard { wire: Wire.new(seed) }, sensor = Sensor { id: 7 }
  for turn in 0..20 {
    reading = "{turn}".pad_end([16, 4096][rng.below(2)])
    if rng.chance(0.5) { board.hangs_on.add(reading) }
    if rng.chance(0.2) { board.restart_server() }
    board.is_busy = rng.chance(0.3)
    board.wire.faults = Faults {
      loss: [0.0, 0.3, 0.7, 1.0][rng.below(4)],
      repeat: 0.2,
      delay: [1ms, 1s, 14s][rng.below(3)],
    }

    board.sleep(1h)
    _ = sensor.report(edit board, reading)
    expect board.wire.now - board.woke_at <= 60s and board.flash_writes == 1
  }

  expect board.runs.all((_, count) => count == 1)
}
