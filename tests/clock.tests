// A caller that trusts its clock, and a server that restarts.

import once { Caller, Limits, Outcome, Server, Settings }
import random
import ./world { World }

test "a restart before a call only spoils it if the caller doesn't trust its clock" {
  var world = World()
  world.settings.trusts_clock = each(false, true)
  world.restart_server()
  world.run_for(1m)
  outcome = world.call(0, "first")
  if world.settings.trusts_clock {
    expect world.was_answered("first") and world.packets() == 4
  } else {
    expect outcome == :unknown(:server_restarted) and world.runs.is_empty()
  }

  expect world.call(0, "second") is :answered(_)
}

test "trusting the clock doesn't rerun a call that a restart interrupted long ago" {
  var world = World()
  world.settings = Settings { retry_after: 1h, give_up_after: 2h, trusts_clock: true }
  world.run_for(3h)
  world.net.lose = [1]
  world.start(0, "pay")
  world.run_for(2ms)
  world.restart_server()
  world.run_for(2h)
  expect world.outcomes["pay"] == :unknown(:server_restarted) and world.run_count("pay") == 1
}

test "a canceled call isn't sent on to a restarted server" {
  var world = World()
  world.settings.trusts_clock = true
  world.restart_server()
  world.run_for(1m)
  world.start(0, "pay")
  world.cancel(0)
  world.run_for(1s)
  expect world.outcomes["pay"] == :refused(:canceled) and world.runs.is_empty()
}

test "a call that names a run that has yet to start isn't also run by an earlier one" {
  var world = World()
  world.settings.trusts_clock = true
  world.callers[0] = Caller.new(0, 0, server_boot: 2)
  world.run_for(1m)
  world.start(0, "pay")
  if each(false, true) { world.cancel(0) }
  world.run_for(1s)

  // Run 2 starts, and gets a late copy of the request.
  world.restart_server()
  world.replay(0)
  world.run_for(1m)
  expect world.run_count("pay") == 1 and world.outcomes["pay"] == :unknown(:server_restarted)
  expect world.call(0, "next") is :answered(_)
}

// ## With a clock for each end

const zero = MonotonicTime.distant_past()
const trusting = Settings { piece_size: 4, retry_after: 1us, max_wait: 1us, trusts_clock: true }

// A caller, the server's latest run, and the packets on their way to each.
unique type Link {
  caller: Caller,
  server: Server<Int> = Server<Int>.new(1, Limits { slots: 1, max_callers: 1 }),
  up: List<List<u8>> = [],
  down: List<List<u8>> = [],
  runs: Int = 0,
}

fn Link.calling(request: Str, now: MonotonicTime, server_boot: u32 = 1) -> Link {
  var link = Link { caller: Caller.new(7, 0, server_boot) }
  link.caller.start(request, now, packet => link.up.push(copy packet), trusting)
  link
}

// The new run is swept as it starts, and again when it has been up for `uptime`.
fn Link.restart(edit self, uptime: Duration) {
  @server = Server<Int>.new(@server.boot + 1, @server.limits)
  @server.sweep(zero + 24h, (_, _) => {})
  @server.sweep(zero + 24h + uptime, (_, _) => {})
}

fn Link.retry(edit self, now: MonotonicTime) {
  expect @caller.tick(now, packet => @up.push(copy packet)) is none
}

fn Link.deliver_up(edit self) {
  for packet in @up.take() {
    work = @server.receive(0, packet, (_, reply) => @down.push(copy reply))
    if work.run is not none { @runs += 1 }
  }
}

fn Link.deliver_down(edit self, now: MonotonicTime) -> Outcome? {
  for packet in @down.take() {
    if @caller.receive(packet, now, reply => @up.push(copy reply)) is some(ended) { return ended }
  }

  none
}

fn Link.round_trip(edit self, now: MonotonicTime) -> Outcome? {
  @deliver_up()
  @deliver_down(now)
}

// The worst clock that's allowed for: it runs at half speed, and is read to the nearest second.
fn poor_clock(true_time: Duration) -> MonotonicTime {
  zero + (true_time / 2 + 500ms).round_down(1s)
}

test "a poor clock doesn't rerun a call, however soon after it the server restarted" (seed: u32) {
  var rng = random.new(seed)
  for _ in 0..20 {
    began = rng.below(4000) * 1ms
    elapsed = rng.below([4000, 60_000, 100_000_000][rng.below(3)]) * 1ms
    var link = Link.calling("pay", poor_clock(began))
    request = copy link.up
    link.deliver_up()
    link.restart(uptime: elapsed)

    link.up = request
    expect link.round_trip(poor_clock(began + elapsed)) == :unknown(:server_restarted)
    expect link.runs == 1 and link.up.is_empty()
  }
}

test "a call goes ahead just when the uptime is over twice its age, and two seconds" {
  (age, most) = each((0s, 2s), (499ms, 2s), (500ms, 3s), (10s, 22s), (1h, 2h + 2s))
  is_enough = each(false, true)
  var link = Link.calling("pay", zero)
  link.restart(uptime: most + if is_enough { 1s } else { 999ms })
  outcome = link.round_trip(zero + age)
  link.deliver_up()
  if is_enough {
    expect outcome is none and link.runs == 1
  } else {
    expect outcome == :unknown(:server_restarted) and link.runs == 0
  }
}

// The caller's clock stands still, as if it had been suspended, so only what it heard can save it.
test "the clock isn't trusted once the old run has been heard from" {
  (request, lost) = each(("pay", 0), ("pay twice", 1))
  var link = Link.calling(request, zero)
  late = link.up.split_off(link.up.size - lost)
  link.retry(zero + 1us)
  expect link.round_trip(zero + 1us) is none
  link.up = late
  link.deliver_up()
  expect link.runs == 1

  link.restart(uptime: 1h)
  link.retry(zero + 2us)
  expect link.round_trip(zero + 2us) == :unknown(:server_restarted) and link.up.is_empty()
}

test "a report that nothing has arrived counts as hearing from the old run" {
  var link = Link.calling("pay twice", zero)
  late = link.up.take()
  link.retry(zero + 1us)
  expect link.round_trip(zero + 1us) is none
  link.up = late
  link.deliver_up()
  expect link.runs == 1

  link.restart(uptime: 1h)
  link.retry(zero + 2us)
  expect link.round_trip(zero + 2us) == :unknown(:server_restarted) and link.up.is_empty()
}

test "so does learning its boot number" {
  var link = Link.calling("pay", zero, server_boot: u32(each(0, 1)))
  link.restart(uptime: 1h)
  expect link.round_trip(zero) is none
  link.deliver_up()
  expect link.runs == 1

  link.restart(uptime: 1h)
  link.retry(zero + 1us)
  expect link.round_trip(zero + 1us) == :unknown(:server_restarted) and link.up.is_empty()
}

test "a canceled call isn't reported as refused once the old run has been heard from" {
  var link = Link.calling("pay twice", zero)
  late = link.up.split_off(1)
  link.retry(zero + 1us)
  link.deliver_up()
  link.up = late
  link.deliver_up()
  expect link.runs == 1

  // The report on the first piece comes after the cancellation, which the old run never gets.
  expect link.caller.cancel(zero + 1us, packet => link.up.push(copy packet)) is none
  expect link.deliver_down(zero + 1us) is none
  link.restart(uptime: 1h)
  expect link.round_trip(zero + 1us) == :unknown(:server_restarted)
}
