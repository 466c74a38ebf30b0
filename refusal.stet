// The refusals, and all that the packets and the ledger need to know about them.
//
// To add one, give it a row in each table here. The compiler asks for those in `code_of` and
// `is_recorded`, and the claim asks for the one in `refusal_of`.

// Why a server didn't run a call, and never will.
pub type Refusal =
  | no_room
  | too_many_callers
  | too_large
  | canceled
  | stalled
  // There's room for the caller, but the call may be one that was turned away when there wasn't.
  // The caller gets in if it's made again with a boot number that's higher than this one.
  | boot_too_low(u32)

// Packets and the ledger both hold a refusal by its code. Other versions read the packets, so a
// code never changes.
pub table code_of(refusal: Refusal) -> u8 {
  :no_room          => 0
  :too_many_callers => 1
  :too_large        => 2
  :canceled         => 3
  :stalled          => 4
  :boot_too_low(_)  => 5
}

// The number that follows a refusal's code in a packet, if it has one.
pub fn boot_in(refusal: Refusal) -> u32? {
  if refusal is :boot_too_low(boot) { boot } else { none }
}

pub table refusal_of(code: u8, boot: u32?) -> Refusal? {
  0 | none         => :no_room
  1 | none         => :too_many_callers
  2 | none         => :too_large
  3 | none         => :canceled
  4 | none         => :stalled
  5 | some(number) => :boot_too_low(number)
  _ | _            => none
}

claim every refusal: Refusal { refusal_of(code_of(refusal), boot_in(refusal)) == refusal }

// Whether a refusal is kept in its caller's entry in the ledger, which has room for just the code.
// The others are for a caller that gets no entry.
pub table is_recorded(refusal: Refusal) -> Bool {
  :no_room or :too_large or :canceled or :stalled => true
  :too_many_callers or :boot_too_low(_)           => false
}
