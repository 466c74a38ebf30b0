// What a server hands out for each call that it starts.

import ./packet { CallId }
import ./store { Slot }

// Tells one run of a server from all its others. Each run's has to be higher than the last's.
pub type ServerBoot = u32 where it >= 1

// A call whose handler has been started. It holds a slot until it's answered or stopped.
pub type Job {
  pub readonly caller: u32,
  number: u64,
  internal readonly server_boot: u32,
  internal readonly slot: Slot,
}

pub Job is Equal

internal fn Job.new(call: CallId, slot: Slot, server_boot: ServerBoot) -> Job {
  Job { caller: call.caller, number: call.number, server_boot, slot }
}

internal fn Job.call(self) -> CallId { CallId { caller: @caller, number: @number } }

pub type JobError = not_running | answer_too_large

pub JobError is Shown {
  fn text(self) -> Text {
    match self {
      :not_running => "the job has ended, or is from another run of the server"
      :answer_too_large => "the answer is longer than the server's max_answer"
    }
  }
}
