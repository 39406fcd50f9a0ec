// How many packs and connections fit on this machine. Each open connection takes one of the
// listener's slots. It has as many as fit in half of the memory, going by `memory_per_connection`,
// and in three quarters of the file descriptors.
import server/listener
import ./downlink { write_timeout }
import ./outbox
import ./reading { newcomer_timeout }
import ./roster { max_packs }

const pack_memory = 3 * outbox.max_size  // a full outbox, and two more in its Downlink: 768 KB
const newcomer_memory = 20 << 10         // or a console's, since neither has an outbox

// Slots are shared out in blocks. Seven of a block's eight are for packs, and the last is kept for
// consoles and newcomers. So 256 MB has 170 slots, which make 21 blocks, for 147 packs.
const slots_per_block = 8
const packs_per_block = 7
const block_memory = slots_per_block * pack_memory

// Without a patch, any slot may hold a pack that's gone, and all that it has yet to read. With one,
// each pack keeps one slot at most. So the 768 KB that a block's packs leave over is only for
// consoles and newcomers, and 25 of those fit in it with some to spare.
const spare_slots_with_patch = 25
const slots_per_block_with_patch = packs_per_block + spare_slots_with_patch

expect packs_per_block * pack_memory + spare_slots_with_patch * newcomer_memory <= block_memory

// It's the same with a patch as without, so the slots that a patch adds are all spare.
pub fn room_for_packs() -> Size {
  blocks = listener_options(has_patch: false).effective_max_connections() / slots_per_block
  (blocks * packs_per_block).clamp(0, max_packs)
}

pub fn listener_options(has_patch: Bool) -> listener.Options {
  slots = if has_patch { slots_per_block_with_patch } else { slots_per_block }
  listener.Options {
    idle_timeout: newcomer_timeout,
    write_timeout,
    files_per_connection: 0,
    memory_per_connection: block_memory / slots,
    shutdown_timeout: 4s,
    queues_new_callers: false,  // A takeover frees a slot, so it mustn't wait while they fill up.
  }
}

expect listener_options(has_patch: false).memory_per_connection == 768 << 10
expect listener_options(has_patch: true).memory_per_connection == 192 << 10
