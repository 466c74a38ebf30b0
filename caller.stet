// The side that makes calls, one at a time, to one server. All resending is driven from here.

import ./outcome { Doubt, Outcome }
import ./packet { Body, CallId, Header, Round, decode, encode }
import ./pieces { Arrival, Piece, Progress, Shape }
import ./saved { RestoreError, Save, read_save, write_save }
import ./settings { Settings }
import ./timer { Timer }

// Stands for the server's boot number until the caller has learned it.
const unknown_boot: u32 = 0

// A call's number has the caller's boot number in its high half, and a count in its low half.
const last_count: u64 = 0xffff_ffff

// A packet has 32 bits for a message's size.
const max_request = 0xffff_ffff

pub type StartError = call_in_progress | request_too_large | out_of_numbers

pub StartError is Shown {
  fn text(self) -> Text {
    match self {
      :call_in_progress => "the caller's last call hasn't ended"
      :request_too_large => "a request has to be shorter than 4 GiB"
      :out_of_numbers => "the caller has made 2^32 - 1 calls, and needs a new boot number"
    }
  }
}

// A caller can't be copied, since both copies would give their next call the same number.
pub unique type Caller {
  pub readonly id: u32,
  server_boot: u32,
  number: u64,
  call: Box<Call>? = none,
}
  claim @call is none or @call?.header.call == CallId { caller: @id, number: @number }
  // No number is used twice, so a call that has ended never starts again.
  claim every method except [start] { @id == old @id and @number == old @number }
  // A call never forgets when it began, or that it has been responded to.
  claim every method except [start] {
    if @call is some(call) { old @call is some(earlier) and call.follows(earlier) }
  }

// `id` is this caller's alone. `boot` has to be higher each time that a caller with this id is
// made. If you know the server's boot number, pass it, and the first call won't have to ask for it.
pub fn Caller.new(id: u32, boot: u32, server_boot: u32 = unknown_boot) -> Caller {
  claim result.id == id and result.number >> 32 == boot

  Caller { id, server_boot, number: u64(boot) << 32 }
}

// Saving failed because a call is in progress. Here's the caller back, just as it was.
pub unique type Busy { pub caller: Caller }

pub Busy is Shown {
  fn text(self) -> Text { "a caller can't be saved during a call" }
}

// Ends an idle caller, and returns bytes that `restore` can bring it back from.
pub fn Caller.save(take self) -> Save fails Busy {
  claim succeeds == (old @call is none)

  if @call is not none { fail Busy { caller: self } }
  write_save(@header())
}

// Brings back a saved caller. The bytes are wiped, even if they're refused. Never restore a second
// copy of them, since both callers would give their next call the same number.
pub fn Caller.restore(edit bytes: [u8]) -> Caller fails RestoreError {
  // The same bytes never work twice.
  claim every byte in bytes { byte == 0 }
  claim if (every byte in old bytes { byte == 0 }) { fails }

  header = read_save(bytes) catch e {
    bytes.fill(0)
    fail e
  }

  bytes.fill(0)
  Caller { id: header.call.caller, server_boot: header.server_boot, number: header.call.number }
}

// Starts a call. Its outcome will come from `receive` or `tick`.
pub fn Caller.start(
  edit self,
  request: [u8],
  now: MonotonicTime,
  send: fn([u8]),
  settings: Settings = Settings {},
) fails StartError {
  claim if succeeds {
    @id == old @id and @number == old @number + 1
  } else {
    identical(self, old self)
  }

  claim @number >> 32 == (old @number) >> 32
  claim if succeeds {
    @call is some(call) and call.settings == settings and call.started == now and not call.has_heard
  }

  if @call is not none { fail :call_in_progress }
  if request.size > max_request { fail :request_too_large }
  if (@number & last_count) == last_count { fail :out_of_numbers }

  @number += 1
  var call = Call {
    header: @header(),
    settings,
    request: copy request,
    started: now,
    timer: Timer(settings, now),
  }

  if call.is_greeting() { call.probe(send) } else { call.send_missing(send) }
  @call = Box.of(call)
}

// Takes in a packet, and returns the call's outcome if that ends it.
pub fn Caller.receive(edit self, bytes: [u8], now: MonotonicTime, send: fn([u8])) -> Outcome? {
  // If another run of the server responds to a call that has been sent, its outcome is unknown, and
  // it's sent no further. The one exception is for a caller that trusts its clock.
  claim if old @call is some(call)
      and decode(bytes) is some(packet)
      and packet.header == call.header {
    if packet.body is :other_boot(boot, uptime) and boot != unknown_boot {
      call.is_greeting()
        or call.may_go_ahead(uptime, now)
        or (result == :unknown(:server_restarted) and @call is none and encode never called)
    }
  }

  // Any response ends that exception.
  claim if old @call is some(call)
      and decode(bytes) is some(packet)
      and packet.header == call.header {
    packet.body.is_from_caller() or @call is none or @call?.has_heard == true
  }

  packet = try decode(bytes)
  outcome = if edit @call is some(call) and packet.header == call.header {
    call.receive(packet.body, now, send)
  } else {
    none
  }

  if outcome is not none { @end_call() }
  if packet.body is :ask | :answer_and_ask(_) and @has_finished(packet.header.call) {
    send_done(packet.header, send)
  }

  outcome
}

// Retries or probes if it's time to, and returns the call's outcome if it's time to give up.
pub fn Caller.tick(edit self, now: MonotonicTime, send: fn([u8])) -> Outcome? {
  // Once a call's time is up, it ends as a timeout, and nothing is sent.
  claim if old @call is some(call) and call.settings.time_limit is some(limit) {
    if now >= call.started + limit {
      result == call.silent_outcome(:timed_out) and @call is none and encode never called
    }
  }

  edit call = try @call
  outcome = try call.tick(now, send)
  @end_call()
  outcome
}

// Asks the server to drop the call. The outcome says whether that came before the handler started,
// stopped it, or was too late. It's returned here if the request hadn't been sent yet.
pub fn Caller.cancel(edit self, now: MonotonicTime, send: fn([u8])) -> Outcome? {
  edit call = try @call
  outcome = try call.cancel(now, send)
  @end_call()
  outcome
}

// Ends the call now, without waiting to hear what became of it.
pub fn Caller.give_up(edit self, send: fn([u8])) -> Outcome? {
  outcome = (try @call).silent_outcome(:gave_up)
  @end_call()
  @acknowledge(send)
  outcome
}

// Lets the server drop the last answer now, and not at the next call. Use it before a long sleep.
// It sends one packet, which may be lost, and does nothing during a call.
pub fn Caller.acknowledge(self, send: fn([u8])) {
  if @call is none and @server_boot != unknown_boot { send_done(@header(), send) }
}

// When `tick` is next needed. It's none for an idle caller, which has no timers.
pub fn Caller.deadline(self) -> MonotonicTime? {
  claim (result is none) == (@call is none)
  claim if @call is some(call) and call.settings.time_limit is some(limit) {
    result is some(deadline) and deadline <= call.started + limit
  }

  call = try @call
  min(call.timer.due, call.cutoff() else call.timer.due)
}

internal fn Caller.header(self) -> Header {
  Header { call: CallId { caller: @id, number: @number }, server_boot: @server_boot }
}

fn Caller.has_finished(self, call: CallId) -> Bool {
  call.caller == @id and (call.number < @number or (call.number == @number and @call is none))
}

fn Caller.end_call(edit self) {
  if @call.take() is some(call) { @server_boot = call.header.server_boot }
}

fn send_done(header: Header, send: fn([u8])) {
  var outgoing = List<u8>()
  encode(header, :done, edit outgoing)
  send(outgoing)
}

// Whether a call is still sending its request, has heard that it's all there, or has part of an
// answer of this size.
type Phase = sending | waiting | receiving(u32)

type Request = List<u8> where it.size <= max_request

type Call {
  header: Header,
  settings: Settings,
  started: MonotonicTime,
  timer: Timer,
  phase: Phase = :sending,
  request: Request,
  delivered: Progress = Progress {},
  round: Round = 0,
  has_lost_pieces: Bool = false,
  is_canceled: Bool = false,
  // Whether any run of the server has responded to this call.
  has_heard: Bool = false,
  answer: List<u8> = [],
  have: Progress = Progress {},
  outgoing: List<u8> = [],
}
  claim every method { @follows(old self) }

fn Call.shape(self) -> Shape {
  Shape { size: u32(@request.size), piece_size: @settings.piece_size }
}

fn Call.cutoff(self) -> MonotonicTime? { @started + (try @settings.time_limit) }

// Until a call knows the server's boot number, it only sends probes, so it can't have run.
fn Call.is_greeting(self) -> Bool { @header.server_boot == unknown_boot }

fn Call.is_sending(self) -> Bool {
  @phase is :sending and not @is_greeting() and not @is_canceled
}

fn Call.receive(edit self, body: Body, now: MonotonicTime, send: fn([u8])) -> Outcome? {
  proved require body.is_sound()

  if body.is_from_caller() { return none }
  if body is :other_boot(boot, uptime) and boot != unknown_boot {
    return @meet(boot, Duration.from_seconds(uptime), now, send)
  }

  @has_heard = true
  match body {
    :answer(piece) | :answer_and_ask(piece) => return @take_piece(piece, now, send)
    :refused(refusal) => return :refused(refusal)
    :stopped => return :stopped
    :forgotten => return :unknown(:forgotten)
    :received(report, round) => if @is_sending() { @take_report(report, round, now, send) }
    :sent(round) => if round == @round { @fetch_lost(now, send) }
    :working => if @phase is not :receiving(_) {
      @phase = :waiting
      @timer.renew_patience(@settings)
    }
    :ask | :other_boot(_, _) | :request(_) | :probe(_) | :cancel(_) | :fetch(_) | :done => {}
  }

  none
}

fn Call.tick(edit self, now: MonotonicTime, send: fn([u8])) -> Outcome? {
  if @cutoff() is some(cutoff) and now >= cutoff { return @silent_outcome(:timed_out) }
  if now < @timer.due { return none }
  if @timer.is_out_of_patience() { return @silent_outcome(:timed_out) }

  @timer.back_off(@settings, now)

  // A short request is its own probe, which saves a round trip if it was lost.
  if @is_sending() and @shape().count() == 1 { @send_missing(send) } else { @probe(send) }

  // Getting a piece back takes four packets in a row, so a wire that loses them gets two chances.
  if @has_lost_pieces { @probe(send) }
  none
}

fn Call.cancel(edit self, now: MonotonicTime, send: fn([u8])) -> Outcome? {
  if @is_greeting() { return :refused(:canceled) }
  if @is_canceled { return none }

  @is_canceled = true
  @timer.hurry(@settings, now)
  @probe(send)
  none
}

fn Call.silent_outcome(self, doubt: Doubt) -> Outcome {
  if @is_greeting() { :unreachable } else { :unknown(doubt) }
}

// Learns the server's boot number. A request that may have reached one run of the server is never
// sent to another, which couldn't know whether the first had run it.
fn Call.meet(
  edit self,
  boot: u32,
  uptime: Duration,
  now: MonotonicTime,
  send: fn([u8]),
) -> Outcome? {
  may_have_run = not @is_greeting() and not @began_after_restart(boot, uptime, now)
  @header.server_boot = boot
  @has_heard = true
  if may_have_run { return :unknown(:server_restarted) }
  if @is_canceled { return :refused(:canceled) }

  @timer = Timer(@settings, now)
  @send_missing(send)
  none
}

// If the server was already up when the call began, no earlier run of it saw the call. The margin
// allows for a caller's clock that runs at half speed, and is read to the nearest second. But a
// run that has responded was up after the call began, whatever the clock says. And if the request
// names a later run than this one, that run may yet start, and get a late copy.
fn Call.began_after_restart(self, boot: u32, uptime: Duration, now: MonotonicTime) -> Bool {
  @settings.trusts_clock
    and not @has_heard
    and boot > @header.server_boot
    and uptime > (now - @started + 1s) * 2
}

fn Call.take_report(edit self, report: Progress, round: Round, now: MonotonicTime, send: fn([u8])) {
  is_news = @delivered.merge(report)
  if is_news { @timer = Timer(@settings, now) }
  if is_news or round == @round {
    @round = @round +% 1
    @send_missing(send)
  }
}

fn Call.take_piece(edit self, piece: Piece, now: MonotonicTime, send: fn([u8])) -> Outcome? {
  proved require piece.fits()

  arrival = @add_piece(piece)
  if arrival is :unwanted { return none }
  if arrival is :ends_message { return :answered(@answer.take()) }

  @timer = Timer(@settings, now)
  if arrival is :ends_batch {
    @fetch(send)
  } else if not @have.lacks_any_after(piece.shape, piece.index) {
    // The others were lost or overtaken, and a probe finds out which without waiting for a retry.
    @probe(send)
  }

  none
}

// The link works, and none of the answer is left on it, so there's no need to back off. But this
// isn't progress, or a link that lost every piece would keep the call going for ever.
fn Call.fetch_lost(edit self, now: MonotonicTime, send: fn([u8])) {
  if @phase is :sending { @phase = :waiting }
  @has_lost_pieces = true
  @timer.hurry(@settings, now)
  @fetch(send)
}

// This takes no closure, so that its guard is proved here and not in each importer's build.
fn Call.add_piece(edit self, piece: Piece) -> Arrival {
  proved require piece.fits()
  claim every message: List<u8> {
    if (old self).has_part_of(message) and piece.is_of(message) {
      @has_part_of(message) and if result is :ends_message { @answer == message }
    }
  }

  if piece.shape.piece_size != @settings.piece_size { return :unwanted }
  if @phase is :receiving(size) and size != piece.shape.size { return :unwanted }
  arrival = @have.add(piece.shape, piece.index)
  if arrival is :unwanted { return :unwanted }

  // The answer grows as its pieces come, so a false size can't make it take much memory.
  @answer.grow_to(piece.shape.span(piece.index).1, 0)
  piece.copy_to(edit @answer)
  @phase = :receiving(piece.shape.size)
  arrival
}

fn Call.send_missing(edit self, send: fn([u8])) {
  shape = @shape()
  @delivered.each_missing(shape, index => {
    encode(@header, :request(Piece.of(@request, shape, index)), edit @outgoing)
    send(@outgoing)
  })
}

fn Call.probe(edit self, send: fn([u8])) {
  encode(@header, if @is_canceled { :cancel(@round) } else { :probe(@round) }, edit @outgoing)
  send(@outgoing)
}

fn Call.fetch(edit self, send: fn([u8])) {
  @round = @round +% 1
  encode(@header, :fetch(@have), edit @outgoing)
  send(@outgoing)
}

spec fn Call.follows(self, earlier: Call) -> Bool {
  @header.call == earlier.header.call
    and @settings == earlier.settings
    and @started == earlier.started
    and (@has_heard or not earlier.has_heard)
}

// Whether the run that reports this uptime has to have been up since before the call began. The
// call's true age may be as much as twice what the caller's clock shows, plus two seconds.
spec fn Call.may_go_ahead(self, uptime_seconds: u32, now: MonotonicTime) -> Bool {
  greatest_age = 2 * ((now - @started).micros() + 1_000_000)
  @settings.trusts_clock and not @has_heard and uptime_seconds * 1_000_000 > greatest_age
}

// Whether a call has ended, or is tied to one run of the server for as long as it lasts.
internal spec fn Caller.is_tied(self, call: CallId, run: u32) -> Bool {
  @has_ended(call)
    or (@call is some(open)
      and open.header == Header { call, server_boot: run }
      and not open.is_greeting())
}

// Whether a call has ended, or is addressed to this run of the server or a later one.
internal spec fn Caller.has_reached(self, call: CallId, run: u32) -> Bool {
  @has_ended(call) or (@is_tied(call, @run()) and @run() >= run)
}

internal spec fn Caller.has_ended(self, call: CallId) -> Bool {
  call.caller == @id and call.number <= @number and @call?.header.call != call
}

internal spec fn Caller.trusts_clock(self, call: CallId) -> Bool {
  @call is some(open) and open.header.call == call and open.settings.trusts_clock
}

// The run of the server that the caller's packets are for.
internal spec fn Caller.run(self) -> u32 { @call?.header.server_boot else @server_boot }

// Whether all that has come of a call's answer is as this message has it.
internal spec fn Caller.has_part_of(self, call: CallId, message: [u8]) -> Bool {
  if @call is some(open) and open.header.call == call { open.has_part_of(message) } else { true }
}

spec fn Call.has_part_of(self, message: [u8]) -> Bool {
  @answer.size <= message.size and every at in 0..message.size {
    if @have.has(at / @settings.piece_size) { at < @answer.size and @answer[at] == message[at] }
  }
}
