// Remote calls that run at most once, over a network that loses and repeats packets.
//
// There are no sockets or clocks here. You pass a Caller or a Server each packet that arrives,
// along with the time and a closure that sends a packet. README.md has a whole example.

pub module

// Whatever a caller or a server is given, it doesn't crash or hang.
must not panic
must terminate

import ./caller
import ./job
import ./limits
import ./outcome
import ./packet
import ./pieces
import ./refusal
import ./saved
import ./server
import ./settings
import ./shelf
import ./store

pub type Caller = caller.Caller
pub type Settings = settings.Settings
pub type PieceSize = pieces.PieceSize
pub type Outcome = outcome.Outcome
pub type Refusal = refusal.Refusal
pub type Doubt = outcome.Doubt
pub type StartError = caller.StartError
pub type Save = saved.Save
pub type Busy = caller.Busy
pub type RestoreError = saved.RestoreError

pub type Server<Address: Copy + Owned> = server.Server<Address>
pub type ServerBoot = job.ServerBoot
pub type Limits = limits.Limits
pub type LimitError = limits.LimitError
pub type SlotCount = store.SlotCount
pub type UnitCount = shelf.UnitCount
pub type Work = server.Work
pub type Job = job.Job
pub type JobError = job.JobError

// No packet is longer than its call's `piece_size` plus this.
pub const packet_overhead = packet.overhead

// How many bytes a saved caller takes.
pub const save_size = saved.save_size
