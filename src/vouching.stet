// How a run that's between turns tells the others that its entries are on the disk.
//
// An entry can read back without being on the disk, if its sync failed and its writer was killed
// before it could remove it. No later sync saves such an entry, so nobody may build on one unless a
// run vouches for it.
//
// A run vouches by a shared lock on one byte of the folder, at an offset that stands for the
// journal's salt and size. That writes nothing, keeps nobody out, and ends when the run does.
import io

const offset_count = 1 << 61

fn offset_for(salt: u64, size: Size) -> Int { Int((salt +% u64(size)) % offset_count) }

// Replaces what this run said before. If it fails, the next run just recovers the journal.
pub fn vouch(folder: io.Folder, salt: u64, size: Size) {
  _ = Disk.lock(folder.handle, 0, offset_count, :unlock)
  _ = Disk.lock(folder.handle, offset_for(salt, size), 1, :shared)
}

// Whether another run has ended a turn with this much of the journal on the disk.
pub fn is_vouched_for(folder: io.Folder, salt: u64, size: Size) -> Bool {
  Disk.is_locked(folder.handle, offset_for(salt, size), 1) is :locked
}
