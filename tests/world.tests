// Callers and a server on a simulated wire, driven only by public calls. It notes each run of the
// handler and each outcome, by request, so a test gives every call its own.

import once { Caller, Job, Limits, Outcome, Save, Server, Settings }
import random
import once/wire { Datagram, Faults, Wire }
import ./packets { body_of }

// A caller's id is its position in `callers`, and so is its station until it moves.
const server_station = -1

// With these, a message of a few words has several pieces, and one of 513 bytes has two batches.
pub const small_pieces = Settings { piece_size: 16 }

// One way of a slow link. It carries packets in order, and only loses those that find it full.
type Lane { bits_per_second: Int, capacity: Int, arrivals: Deque<MonotonicTime> = Deque() }

// Returns how long a packet will take, or none if it's lost.
fn Lane.enter(edit self, size: Size, now: MonotonicTime) -> Duration? {
  while @arrivals.first() is some(first) and first <= now { _ = @arrivals.pop_front() }
  if @arrivals.size == @capacity { return none }
  arrival = (@arrivals.last() else now) + 1s * (size * 8) / @bits_per_second
  @arrivals.push_back(arrival)
  arrival - now
}

// A wire that keeps a copy of everything sent, and loses the packets whose numbers are in `lose`.
pub type TappedWire {
  pub wire: Wire,
  pub tape: List<Datagram> = [],
  pub lose: List<Int> = [],
  // Any packet that's longer than this is lost too.
  pub longest: Int = Int.max_value(),
  // The ways to and from the server, if the link is slow.
  lanes: [Lane; 2]? = none,
}

// Makes it a slow link that all the callers share, with a queue of so many packets each way.
pub fn TappedWire.slow_down(edit self, bits_per_second: Int, queue: Int) {
  lane = Lane { bits_per_second, capacity: queue }
  @lanes = [lane, lane]
}

fn TappedWire.send(edit self, source: Int, target: Int, bytes: [u8]) {
  @tape.push(Datagram { source, target, bytes: copy bytes })
  if @lose.has(@tape.size - 1) or bytes.size > @longest { return }
  if edit @lanes is some(lanes) {
    delay = lanes[Int(source == server_station)].enter(bytes.size, @wire.now) else return
    @wire.faults.delay = delay
  }

  @wire.send(source, target, bytes)
}

type Task { job: Job, due: MonotonicTime }

pub unique type World {
  pub net: TappedWire,
  pub server: Server<Int>,
  pub callers: List<Caller>,
  // With this, each caller is saved in `saves` as soon as it has an outcome.
  pub saves_when_idle: Bool = false,
  pub saves: Map<Int, Save> = Map(),
  pub settings: Settings,
  pub work_time: Duration,
  pub answer_size: Size,
  pub obeys_cancel: Bool = true,
  pub cancels: Map<List<u8>, Int> = Map(),
  pub runs: Map<List<u8>, Int> = Map(),
  pub answers: Map<List<u8>, List<u8>> = Map(),
  pub outcomes: Map<List<u8>, Outcome> = Map(),
  asleep: Set<Int> = Set(),
  stations: Map<Int, Int> = Map(),
  restored_at: Map<Int, MonotonicTime> = Map(),
  open_requests: Map<Int, List<u8>> = Map(),
  tasks: List<Task> = [],
  next_sweep: MonotonicTime = MonotonicTime.distant_past(),
  rng: random.Rng,
}

// The callers start out knowing the server's boot number.
pub fn World.new(
  callers: Size = 1,
  limits: Limits = Limits {},
  faults: Faults = Faults {},
  seed: Int = 1,
  settings: Settings = Settings {},
  work_time: Duration = 0s,
  answer_size: Size = 8,
) -> World {
  World {
    net: TappedWire { wire: Wire.new(seed, faults) },
    server: Server<Int>.new(1, limits),
    callers: List.filled_by(callers, id => Caller.new(u32(id), 0, server_boot: 1)),
    settings,
    work_time,
    answer_size,
    rng: random.new(seed),
  }
}

pub fn World.now(self) -> MonotonicTime { @net.wire.now }
pub fn World.packets(self) -> Size { @net.tape.size }
pub fn World.bytes_sent(self) -> Int { @net.tape.sum(sent => sent.bytes.size) }
pub fn World.packets_to(self, id: Int) -> Size { @net.tape.count(sent => sent.target == id) }
pub fn World.run_count(self, request: [u8]) -> Int { @runs.get(request) else 0 }

// The kind of each packet that has been sent, such as "probe".
pub fn World.kinds_sent(self) -> List<Text> { @net.tape.map(sent => copy body_of(sent.bytes).name) }

// Runs until this long after the world began, and returns the kinds of packet that were sent at
// that very moment.
pub fn World.kinds_sent_at(edit self, time: Duration) -> List<Text> {
  @run_for(MonotonicTime.distant_past() + time - 1us - @now())
  before = @packets()
  @run_for(1us)

  // Several packets may arrive at once, and a step only takes one.
  while @net.wire.receive(@now()) is some(datagram) { @deliver(datagram) }
  copy @kinds_sent()[before..]
}

// How many of the server's slots and units aren't free.
pub fn World.room_in_use(self) -> (Int, Int) {
  (@server.limits.slots - @server.free_slots(), @server.limits.shelf_units - @server.free_units())
}

// Whether the handler ran once for this request, and its caller got what it answered.
pub fn World.was_answered(self, request: [u8]) -> Bool {
  :answered(answer) = (@outcomes.get(request) else return false) else return false
  @run_count(request) == 1 and @answers.get(request) == answer
}

fn World.station(self, id: Int) -> Int { @stations.get(id) else id }

// Gives a caller a new address. Whatever is sent to its old one is lost.
pub fn World.move(edit self, id: Int) { @stations[id] = @station(id) + @callers.size }

// A sleeping caller isn't ticked, and misses whatever arrives for it.
pub fn World.sleep(edit self, id: Int) { @asleep.add(id) }
pub fn World.wake(edit self, id: Int) { _ = @asleep.swap_remove(id) }
pub fn World.wake_all(edit self) { @asleep.clear() }

// Has a caller do something, by its own clock and from its present address, and notes any outcome.
fn World.drive_caller<E>(
  edit self,
  id: Int,
  action: fn(edit Caller, MonotonicTime, fn([u8])) -> Outcome? fails E,
) fails E {
  now = @clock(id)
  station = @station(id)
  outcome = action(edit @callers[id], now, packet => @net.send(station, server_station, packet))
  @note(id, outcome)
}

// Has the server do something that may send packets.
fn World.drive_server<R, E>(
  edit self,
  action: fn(edit Server<Int>, fn(Int, [u8])) -> R fails E,
) -> R fails E {
  action(edit @server, (to, packet) => @net.send(server_station, to, packet))
}

pub fn World.start(edit self, id: Int, request: [u8]) {
  settings = @settings
  @drive_caller(id, (edit caller, now, send) => {
    caller.start(request, now, send, settings)
    none
  })

  @open_requests[id] = copy request
}

pub fn World.cancel(edit self, id: Int) {
  @drive_caller(id, (edit caller, now, send) => caller.cancel(now, send))
}

pub fn World.give_up(edit self, id: Int) {
  @drive_caller(id, (edit caller, _, send) => caller.give_up(send))
}

pub fn World.acknowledge(edit self, id: Int) {
  @drive_caller(id, (edit caller, _, send) => {
    caller.acknowledge(send)
    none
  })
}

// Saves a caller and switches it off. During a call, it returns none.
pub fn World.save(edit self, id: Int) -> Save? {
  // A stranger holds its position until it's restored.
  saved = replace(edit @callers[id], Caller.new(0xffff_ffff, 0)).save() catch busy {
    @callers[id] = take busy.caller
    return none
  }

  @sleep(id)
  saved
}

pub fn World.restore(edit self, id: Int, edit saved: [u8]) {
  @callers[id] = Caller.restore(edit saved)
  @wake(id)
  @restored_at[id] = @now()
}

// A caller's clock starts again from zero each time that it's restored.
fn World.clock(self, id: Int) -> MonotonicTime {
  restored_at = @restored_at.get(id) else return @now()
  MonotonicTime.distant_past() + (@now() - restored_at)
}

// A caller's deadline, by the wire's clock.
fn World.deadline(self, id: Int) -> MonotonicTime? {
  @now() + ((try @callers[id].deadline()) - @clock(id))
}

// Makes a call, and runs until it ends.
pub fn World.call(edit self, id: Int, request: [u8]) -> Outcome {
  @start(id, request)
  while @deadline(id) is some(deadline) { @step(deadline) }
  @outcomes[request]
}

// Wakes a caller for one call, which has to be answered, and switches it off as soon as it is.
pub fn World.call_and_sleep(edit self, id: Int, request: [u8]) {
  @wake(id)
  _ = @call(id, request)
  @sleep(id)
  expect @was_answered(request)
}

// Has every caller make so many calls in a row, all at once. Returns how many were answered.
pub fn World.call_together(edit self, calls: Int, request_size: Size = 16) -> Int {
  var made = List.filled(@callers.size, 0), requests = List<Text>()
  loop {
    for id in 0..@callers.size {
      if made[id] == calls or @deadline(id) is not none { continue }
      made[id] += 1
      request = "{id} {made[id]}".pad_end(request_size)
      @start(id, request)
      requests.push(request)
    }

    if @open_requests.is_empty() { return requests.count(request => @was_answered(request)) }
    @step(MonotonicTime.distant_future())
  }
}

pub fn World.run_for(edit self, time: Duration) {
  end = @now() + time
  while @now() < end { @step(end) }
}

pub fn World.restart_server(edit self) {
  @server = Server<Int>.new(@server.boot + 1, @server.limits)
  @tasks.clear()
}

// Puts a copy of an earlier packet on the wire.
pub fn World.replay(edit self, number: Int) {
  datagram = @net.tape[number]
  @net.wire.send(datagram.source, datagram.target, datagram.bytes)
}

// Runs up to the next arrival or timer, but not past `limit`.
fn World.step(edit self, limit: MonotonicTime) {
  var deadline = min(limit, @next_sweep)
  for task in @tasks { deadline = min(deadline, task.due) }
  ticking = @open_requests.keys().filter(id => not @asleep.has(id)).sorted()
  for id in ticking { deadline = min(deadline, @deadline(id) else limit) }
  if @net.wire.receive(deadline) is some(datagram) { @deliver(datagram) }

  now = @now()
  while @tasks.find_where(task => task.due <= now) is some(at) { @finish(@tasks.remove(at).job) }
  if now >= @next_sweep {
    @drive_server((edit server, send) => server.sweep(now, send))
    @next_sweep = now + 1s
  }

  for id in ticking {
    @drive_caller(id, (edit caller, clock, send) => caller.tick(clock, send))
  }
}

fn World.deliver(edit self, datagram: Datagram) {
  station = datagram.target
  if station != server_station {
    id = station % @callers.size
    if @asleep.has(id) or station != @station(id) { return }
    @drive_caller(id, (edit caller, now, send) => caller.receive(datagram.bytes, now, send))
    return
  }

  work = @drive_server((edit server, send) => server.receive(datagram.source, datagram.bytes, send))
  if work.cancel is some(job) { @take_cancel(job) }
  if work.run is some(job) {
    expect not @server.is_canceled(job)
    @runs.increment(@server.request(job))
    @tasks.push(Task { job, due: @now() + @work_time })
  }
}

fn World.take_cancel(edit self, job: Job) {
  expect @server.is_canceled(job)
  @cancels.increment(@server.request(job))
  if not @obeys_cancel { return }

  @tasks.retain(task => task.job != job)
  @drive_server((edit server, send) => server.stop(job, send))
}

fn World.finish(edit self, job: Job) {
  answer = @rng.bytes(@answer_size)
  @answers[@server.request(job)] = answer
  @drive_server((edit server, send) => server.answer(job, answer, send))
}

fn World.note(edit self, id: Int, outcome: Outcome?) {
  ended = outcome else return
  request = @open_requests.swap_remove(id) else panic("only a call has an outcome")
  @outcomes[request] = ended
  if @saves_when_idle { @saves[id] = @save(id) else panic("its call has ended") }
}
