// The sizes and times that a server is made with.

import ./shelf { UnitCount }
import ./store { SlotCount }

pub data Limits {
  // How many calls the store can hold. Each slot has room for the largest request or answer.
  slots: SlotCount = 256,
  max_request: u32 = 4096,
  max_answer: u32 = 4096,
  // How many different callers one run of the server can remember. It can be raised as that runs.
  max_callers: u32 = 4096,
  // How long an incomplete request keeps its slot once its caller has gone quiet.
  stall_after: Duration = 1m,
  // The same for an answer. With none, it's kept until its caller is known to have finished with
  // it. It can be changed as the server runs.
  abandon_after: Duration? = none,
  // The size of the shelf, in units of 32 bytes. A short answer moves there, and frees its slot.
  shelf_units: UnitCount = 8192,
  // The longest answer that the shelf takes.
  max_shelved: u32 = 512,
}

pub type LimitError = below_present_limit

pub LimitError is Shown {
  fn text(self) -> Text { "a running server's max_callers can't be lowered" }
}
