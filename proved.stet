// A law about several calls of a server's methods. This file is only here for its proof.

import ./calls { Job }
import ./server { Server }

pub type Step = receive(List<u8>) | answer(Job, List<u8>) | stop(Job) | sweep(MonotonicTime)

// Whatever a server is given between two packets, they don't both start the same call.
pub fn starts_twice(edit server: Server<Int>, first: [u8], steps: [Step], second: [u8]) -> Bool {
  claim not result

  job = server.receive(0, first, (_, _) => {}).run else return false
  for step in steps {
    // This is why: no step lets the call start again.
    invariant not server.may_start(job.call())

    match step {
      :receive(bytes) => _ = server.receive(0, bytes, (_, _) => {})
      :answer(other, answer) => server.answer(other, answer, (_, _) => {}) catch _ {}
      :stop(other) => server.stop(other, (_, _) => {}) catch _ {}
      :sweep(now) => server.sweep(now, (_, _) => {})
    }
  }

  server.receive(0, second, (_, _) => {}).run is some(again) and again.call() == job.call()
}
