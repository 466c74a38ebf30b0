// How a call ended, as far as its caller can tell.

import ./refusal { Refusal }

pub type Outcome =
  // The handler ran once.
  | answered(List<u8>)
  // In these two, the handler hasn't run and never will, so it's safe to call again.
  | refused(Refusal)
  | unreachable
  // The handler started, and then stopped without an answer, as it may when it's canceled.
  | stopped
  // The handler may have run, or may yet run, but not twice.
  | unknown(Doubt)

pub type Doubt = server_restarted | timed_out | gave_up | forgotten
