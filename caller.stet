// The side that makes calls, one at a time, to one server. This file has the public methods, and
// what lasts from one call to the next. The call in progress is in exchange.stet.

import ./exchange { Exchange, max_request }
import ./outcome { Outcome }
import ./packet { CallId, Header, decode, encode, unknown_boot }
import ./saved { RestoreError, Save, read_save, write_save }
import ./settings { Settings }

// A call's number has the caller's boot number in its high half, and a count in its low half.
const last_count: u64 = 0xffff_ffff

pub type StartError = call_in_progress | request_too_large | out_of_numbers

pub StartError is Shown {
  fn text(self) -> Text {
    match self {
      :call_in_progress => "the caller's last call hasn't ended"
      :request_too_large => "a request has to be shorter than 4 GiB"
      :out_of_numbers => "the caller has made 2^32 - 1 calls, and needs a new boot number"
    }
  }
}

// A caller can't be copied, since both copies would give their next call the same number.
pub unique type Caller {
  pub readonly id: u32,
  server_boot: u32,
  number: u64,
  call: Box<Exchange>? = none,
}
  claim @call is none or @call?.header.call == CallId { caller: @id, number: @number }
  // No number is used twice, so a call that has ended never starts again.
  claim every method except [start] { @id == old @id and @number == old @number }
  // A call never forgets when it began, or that it has been responded to.
  claim every method except [start] {
    if @call is some(call) { old @call is some(earlier) and call.follows(earlier) }
  }

// `id` is this caller's alone. `boot` has to be higher each time that a caller with this id is
// made. If you know the server's boot number, pass it, and the first call won't have to ask for it.
pub fn Caller.new(id: u32, boot: u32, server_boot: u32 = unknown_boot) -> Caller {
  claim result.id == id and result.number >> 32 == boot

  Caller { id, server_boot, number: u64(boot) << 32 }
}

// Saving failed because a call is in progress. Here's the caller back, just as it was.
pub unique type Busy { pub caller: Caller }

pub Busy is Shown {
  fn text(self) -> Text { "a caller can't be saved during a call" }
}

// Ends an idle caller, and returns bytes that `restore` can bring it back from.
pub fn Caller.save(take self) -> Save fails Busy {
  claim succeeds == (old @call is none)

  if @call is not none { fail Busy { caller: self } }
  write_save(@header())
}

// Brings back a saved caller. The bytes are wiped, even if they're refused. Never restore a second
// copy of them, since both callers would give their next call the same number.
pub fn Caller.restore(edit bytes: [u8]) -> Caller fails RestoreError {
  // The same bytes never work twice.
  claim every byte in bytes { byte == 0 }
  claim if (every byte in old bytes { byte == 0 }) { fails }

  header = read_save(bytes) catch e {
    bytes.fill(0)
    fail e
  }

  bytes.fill(0)
  Caller { id: header.call.caller, server_boot: header.server_boot, number: header.call.number }
}

// Starts a call. Its outcome will come from `receive` or `tick`.
pub fn Caller.start(
  edit self,
  request: [u8],
  now: MonotonicTime,
  send: fn([u8]),
  settings: Settings = Settings {},
) fails StartError {
  claim if succeeds {
    @id == old @id and @number == old @number + 1
  } else {
    identical(self, old self)
  }

  claim @number >> 32 == (old @number) >> 32
  claim if succeeds {
    @call is some(call) and call.settings == settings and call.started == now and not call.has_heard
  }

  if @call is not none { fail :call_in_progress }
  if request.size > max_request { fail :request_too_large }
  if (@number & last_count) == last_count { fail :out_of_numbers }

  @number += 1
  var call = Exchange(@header(), request, settings, now)
  call.begin(send)
  @call = Box.of(call)
}

// Takes in a packet, and returns the call's outcome if that ends it.
pub fn Caller.receive(edit self, bytes: [u8], now: MonotonicTime, send: fn([u8])) -> Outcome? {
  // If another run of the server responds to a call that has been sent, its outcome is unknown, and
  // it's sent no further. The one exception is for a caller that trusts its clock.
  claim if old @call is some(call)
      and decode(bytes) is some(packet)
      and packet.header == call.header {
    if packet.body is :other_boot(boot, uptime) and boot != unknown_boot {
      call.is_greeting()
        or call.may_go_ahead(uptime, now)
        or (result == :unknown(:server_restarted) and @call is none and encode never called)
    }
  }

  // Any response ends that exception.
  claim if old @call is some(call)
      and decode(bytes) is some(packet)
      and packet.header == call.header {
    packet.body.is_from_caller() or @call is none or @call?.has_heard == true
  }

  packet = try decode(bytes)
  outcome = if edit @call is some(call) and packet.header == call.header {
    call.receive(packet.body, now, send)
  } else {
    none
  }

  if outcome is not none { @end_call() }
  if packet.body is :ask | :answer_and_ask(_) and @has_finished(packet.header.call) {
    send_done(packet.header, send)
  }

  outcome
}

// Retries or probes if it's time to, and returns the call's outcome if it's time to give up.
pub fn Caller.tick(edit self, now: MonotonicTime, send: fn([u8])) -> Outcome? {
  // Once a call's time is up, it ends as a timeout, and nothing is sent.
  claim if old @call is some(call) and call.settings.time_limit is some(limit) {
    if now >= call.started + limit {
      result == call.silent_outcome(:timed_out) and @call is none and encode never called
    }
  }

  edit call = try @call
  outcome = try call.tick(now, send)
  @end_call()
  outcome
}

// Asks the server to drop the call. The outcome says whether that came before the handler started,
// stopped it, or was too late. It's returned here if the request hadn't been sent yet.
pub fn Caller.cancel(edit self, now: MonotonicTime, send: fn([u8])) -> Outcome? {
  edit call = try @call
  outcome = try call.cancel(now, send)
  @end_call()
  outcome
}

// Ends the call now, without waiting to hear what became of it.
pub fn Caller.give_up(edit self, send: fn([u8])) -> Outcome? {
  outcome = (try @call).silent_outcome(:gave_up)
  @end_call()
  @acknowledge(send)
  outcome
}

// Lets the server drop the last answer now, and not at the next call. Use it before a long sleep.
// It sends one packet, which may be lost, and does nothing during a call.
pub fn Caller.acknowledge(self, send: fn([u8])) {
  if @call is none and @server_boot != unknown_boot { send_done(@header(), send) }
}

// When `tick` is next needed. It's none for an idle caller, which has no timers.
pub fn Caller.deadline(self) -> MonotonicTime? {
  claim (result is none) == (@call is none)
  claim if @call is some(call) and call.settings.time_limit is some(limit) {
    result is some(deadline) and deadline <= call.started + limit
  }

  (try @call).deadline()
}

internal fn Caller.header(self) -> Header {
  Header { call: CallId { caller: @id, number: @number }, server_boot: @server_boot }
}

fn Caller.has_finished(self, call: CallId) -> Bool {
  call.caller == @id and (call.number < @number or (call.number == @number and @call is none))
}

fn Caller.end_call(edit self) {
  if @call.take() is some(call) { @server_boot = call.header.server_boot }
}

fn send_done(header: Header, send: fn([u8])) {
  var outgoing = List<u8>()
  encode(header, :done, edit outgoing)
  send(outgoing)
}

// Whether a call has ended, or is tied to one run of the server for as long as it lasts.
internal spec fn Caller.is_tied(self, call: CallId, run: u32) -> Bool {
  @has_ended(call)
    or (@call is some(open)
      and open.header == Header { call, server_boot: run }
      and not open.is_greeting())
}

// Whether a call has ended, or is addressed to this run of the server or a later one.
internal spec fn Caller.has_reached(self, call: CallId, run: u32) -> Bool {
  @has_ended(call) or (@is_tied(call, @run()) and @run() >= run)
}

internal spec fn Caller.has_ended(self, call: CallId) -> Bool {
  call.caller == @id and call.number <= @number and @call?.header.call != call
}

internal spec fn Caller.trusts_clock(self, call: CallId) -> Bool {
  @call is some(open) and open.header.call == call and open.settings.trusts_clock
}

// The run of the server that the caller's packets are for.
internal spec fn Caller.run(self) -> u32 { @call?.header.server_boot else @server_boot }

// Whether all that has come of a call's answer is as this message has it.
internal spec fn Caller.has_part_of(self, call: CallId, message: [u8]) -> Bool {
  if @call is some(open) and open.header.call == call { open.has_part_of(message) } else { true }
}
