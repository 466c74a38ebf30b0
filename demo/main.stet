// A ticket machine charges fares to a bank, over a wire that loses a third of its packets and
// repeats a third. The bank restarts during one call, and no fare is ever charged twice.

import once { Caller, Outcome, Server }
import once/wire { Faults, Wire }

const machine_station = 1
const bank_station = 2

unique type Bank { server: Server<Int>, charges: List<Text> = [], crashes_on: Text }

fn Bank.receive(edit self, source: Int, packet: [u8], edit wire: Wire) {
  work = @server.receive(source, packet, (to, reply) => wire.send(bank_station, to, reply))
  job = work.run else return

  // This is the handler. A slow one would keep the job, and answer it later.
  fare = @server.request(job).utf8_lossy()
  @charges.push(fare)
  if fare == @crashes_on {
    @server = Server<Int>.new(@server.boot + 1)  // A real server saves this count before it starts.
    return
  }

  @server.answer(job, "receipt {@charges.size}", (to, reply) => wire.send(bank_station, to, reply))
}

// Makes one call, and runs both ends until it has an outcome.
fn charge(fare: Str, edit machine: Caller, edit bank: Bank, edit wire: Wire) -> Outcome {
  machine.start(fare, wire.now, packet => wire.send(machine_station, bank_station, packet))
  var next_sweep = wire.now + 1s
  loop {
    deadline = machine.deadline() else panic("a call is in progress")
    if wire.receive(min(deadline, next_sweep)) is some(datagram) {
      if datagram.target == bank_station {
        bank.receive(datagram.source, datagram.bytes, edit wire)
      } else {
        outcome = machine.receive(datagram.bytes, wire.now, packet => {
          wire.send(machine_station, bank_station, packet)
        })

        if outcome is some(ended) { return ended }
      }
    }

    if wire.now >= next_sweep {
      bank.server.sweep(wire.now, (to, packet) => wire.send(bank_station, to, packet))
      next_sweep = wire.now + 1s
    }

    outcome = machine.tick(wire.now, packet => wire.send(machine_station, bank_station, packet))
    if outcome is some(ended) { return ended }
  }
}

fn describe(outcome: Outcome) -> Text {
  match outcome {
    :answered(receipt) => receipt.utf8_lossy()
    :refused(refusal) => "not charged ({refusal.name})"
    :unreachable => "not charged (no bank)"
    :stopped => "stopped partway"
    :unknown(doubt) => "may have been charged ({doubt.name})"
  }
}

fn main() {
  var wire = Wire.new(seed: 3, faults: Faults { loss: 0.33, repeat: 0.33, jitter: 20ms })
  var bank = Bank { server: Server<Int>.new(boot: 1), crashes_on: "Dee" }
  var machine = Caller.new(id: 7, boot: 1)
  for fare in ["Ann", "Bo", "Cy", "Dee", "Eve"] {
    before = wire.sent
    outcome = charge(fare, edit machine, edit bank, edit wire)
    Console.print("{fare}: {describe(outcome)}, {wire.sent - before} packets")
  }

  Console.print("The bank charged {bank.charges.join(", ")}.")
}
