// What a caller can choose for each call.

import ./pieces { PieceSize }

pub data Settings {
  // The most bytes of a request or an answer that go in one packet.
  piece_size: PieceSize = 1024,
  // The wait before the first retry or probe. It doubles each time, up to `max_wait` or a quarter
  // of `give_up_after`. Unless it's shorter than `give_up_after`, nothing is retried or probed.
  retry_after: Duration = 200ms,
  max_wait: Duration = 2s,
  // How long to go on trying with no sign of progress. A slow handler counts as progress.
  give_up_after: Duration = 30s,
  // Lets a call go ahead if the server's uptime shows that it restarted well before the call began.
  // Set it only if `now` keeps counting while the caller is suspended, or a call could run twice.
  trusts_clock: Bool = false,
  // How long a whole call may take, by `now` from its start. Nothing extends it.
  time_limit: Duration? = none,
} where retry_after > 0s and max_wait > 0s and give_up_after > 0s
