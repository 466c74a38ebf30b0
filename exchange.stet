// One call in progress, as its caller sees it: meeting the server, sending the request, and putting
// the answer together. recovery.stet has all that it does about lost pieces.

part recovery

import ./outcome { Doubt, Outcome }
import ./packet { Body, Header, Round, encode, first_round, unknown_boot }
import ./pieces { Arrival, Piece, Progress, Shape }
import ./settings { Settings }
import ./timer { Timer }

// A packet has 32 bits for a message's size.
pub const max_request = 0xffff_ffff

// Whether a call is still sending its request, has heard that it's all there, or has part of an
// answer of this size.
type Phase = sending | waiting | receiving(u32)

type Request = List<u8> where it.size <= max_request

pub type Exchange {
  pub readonly header: Header,
  pub readonly settings: Settings,
  pub readonly started: MonotonicTime,
  timer: Timer,
  phase: Phase = :sending,
  request: Request,
  // How much of the request the server has reported.
  request_progress: Progress = Progress {},
  is_canceled: Bool = false,
  // Whether any run of the server has responded to this call.
  pub readonly has_heard: Bool = false,
  answer: List<u8> = [],
  answer_progress: Progress = Progress {},
  recovery: Recovery = Recovery {},
  outgoing: List<u8> = [],
}
  claim every method { @follows(old self) }

pub fn Exchange.new(
  header: Header,
  request: [u8],
  settings: Settings,
  now: MonotonicTime,
) -> Exchange {
  require request.size <= max_request

  Exchange { header, settings, request: copy request, started: now, timer: Timer(settings, now) }
}

// Sends the request, or asks for the server's boot number if that's needed first.
pub fn Exchange.begin(edit self, send: fn([u8])) {
  if @is_greeting() { @probe(send) } else { @send_missing(send) }
}

pub fn Exchange.deadline(self) -> MonotonicTime { min(@timer.due, @cutoff() else @timer.due) }

fn Exchange.request_shape(self) -> Shape {
  Shape { size: u32(@request.size), piece_size: @settings.piece_size }
}

fn Exchange.cutoff(self) -> MonotonicTime? { @started + (try @settings.time_limit) }

// Until a call knows the server's boot number, it only sends probes, so it can't have run.
pub fn Exchange.is_greeting(self) -> Bool { @header.server_boot == unknown_boot }

fn Exchange.is_sending(self) -> Bool {
  @phase is :sending and not @is_greeting() and not @is_canceled
}

pub fn Exchange.receive(edit self, body: Body, now: MonotonicTime, send: fn([u8])) -> Outcome? {
  proved require body.is_sound()

  if body.is_from_caller() { return none }
  if body is :other_boot(boot, uptime) and boot != unknown_boot {
    return @meet(boot, Duration.from_seconds(uptime), now, send)
  }

  @has_heard = true
  match body {
    :answer(piece) | :answer_and_ask(piece) => return @take_piece(piece, now, send)
    :refused(refusal) => return :refused(refusal)
    :stopped => return :stopped
    :forgotten => return :unknown(:forgotten)
    :received(report, round) => @take_report(report, round, now, send)
    :sent(round) => @fetch_lost(round, now, send)
    :working => if @phase is not :receiving(_) {
      @phase = :waiting
      @timer.renew_patience(@settings)
    }
    :ask | :other_boot(_, _) | :request(_) | :probe(_) | :cancel(_) | :fetch(_) | :done => {}
  }

  none
}

pub fn Exchange.tick(edit self, now: MonotonicTime, send: fn([u8])) -> Outcome? {
  if @cutoff() is some(cutoff) and now >= cutoff { return @silent_outcome(:timed_out) }
  if now < @timer.due { return none }
  if @timer.is_out_of_patience() { return @silent_outcome(:timed_out) }

  @timer.back_off(@settings, now)
  @retry(send)
  none
}

pub fn Exchange.cancel(edit self, now: MonotonicTime, send: fn([u8])) -> Outcome? {
  if @is_greeting() { return :refused(:canceled) }
  if @is_canceled { return none }

  @is_canceled = true
  @timer.hurry(@settings, now)
  @probe(send)
  none
}

pub fn Exchange.silent_outcome(self, doubt: Doubt) -> Outcome {
  if @is_greeting() { :unreachable } else { :unknown(doubt) }
}

// Learns the server's boot number. A request that may have reached one run of the server is never
// sent to another, which couldn't know whether the first had run it.
fn Exchange.meet(
  edit self,
  boot: u32,
  uptime: Duration,
  now: MonotonicTime,
  send: fn([u8]),
) -> Outcome? {
  may_have_run = not @is_greeting() and not @began_after_restart(boot, uptime, now)
  @header.server_boot = boot
  @has_heard = true
  if may_have_run { return :unknown(:server_restarted) }
  if @is_canceled { return :refused(:canceled) }

  @timer = Timer(@settings, now)
  @send_missing(send)
  none
}

// If the server was already up when the call began, no earlier run of it saw the call. The margin
// allows for a caller's clock that runs at half speed, and is read to the nearest second. But a
// run that has responded was up after the call began, whatever the clock says. And if the request
// names a later run than this one, that run may yet start, and get a late copy.
fn Exchange.began_after_restart(self, boot: u32, uptime: Duration, now: MonotonicTime) -> Bool {
  @settings.trusts_clock
    and not @has_heard
    and boot > @header.server_boot
    and uptime > (now - @started + 1s) * 2
}

fn Exchange.take_piece(edit self, piece: Piece, now: MonotonicTime, send: fn([u8])) -> Outcome? {
  proved require piece.fits()

  arrival = @add_piece(piece)
  if arrival is :unwanted { return none }
  if arrival is :ends_message { return :answered(@answer.take()) }

  @timer = Timer(@settings, now)
  if arrival is :ends_batch { @fetch(send) } else { @probe_for_gaps(piece, send) }
  none
}

// Its guard needs a claim, so it can't take a closure. See "Importers" in AGENTS.md.
fn Exchange.add_piece(edit self, piece: Piece) -> Arrival {
  proved require piece.fits()
  claim every message: List<u8> {
    if (old self).has_part_of(message) and piece.is_of(message) {
      @has_part_of(message) and if result is :ends_message { @answer == message }
    }
  }

  if piece.shape.piece_size != @settings.piece_size { return :unwanted }
  if @phase is :receiving(size) and size != piece.shape.size { return :unwanted }
  arrival = @answer_progress.add(piece.shape, piece.index)
  if arrival is :unwanted { return :unwanted }

  // The answer grows as its pieces come, so a false size can't make it take much memory.
  @answer.grow_to(piece.shape.span(piece.index).1, 0)
  piece.copy_to(edit @answer)
  @phase = :receiving(piece.shape.size)
  arrival
}

fn Exchange.send_missing(edit self, send: fn([u8])) {
  shape = @request_shape()
  @request_progress.each_missing(shape, index => {
    encode(@header, :request(Piece.of(@request, shape, index)), edit @outgoing)
    send(@outgoing)
  })
}

pub spec fn Exchange.follows(self, earlier: Exchange) -> Bool {
  @header.call == earlier.header.call
    and @settings == earlier.settings
    and @started == earlier.started
    and (@has_heard or not earlier.has_heard)
}

// Whether the run that reports this uptime has to have been up since before the call began. The
// call's true age may be as much as twice what the caller's clock shows, plus two seconds.
pub spec fn Exchange.may_go_ahead(self, uptime_seconds: u32, now: MonotonicTime) -> Bool {
  greatest_age = 2 * ((now - @started).micros() + 1_000_000)
  @settings.trusts_clock and not @has_heard and uptime_seconds * 1_000_000 > greatest_age
}

pub spec fn Exchange.has_part_of(self, message: [u8]) -> Bool {
  @answer.size <= message.size and every at in 0..message.size {
    if @answer_progress.has(at / @settings.piece_size) {
      at < @answer.size and @answer[at] == message[at]
    }
  }
}
