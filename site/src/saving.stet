// The one text that's kept on this device. It's written whole, so two tabs can't mix theirs.
import ./rules/keepsake { Keepsake }

pub const storage_key = "monster"

pub fn load() -> Keepsake? { Keepsake.read(try Storage.get(:local, storage_key)) }

// If this fails, play goes on, and the next change tries again.
pub fn save(keepsake: Keepsake) { _ = Storage.set(:local, storage_key, keepsake.write()) }

// This works even when the storage is full.
pub fn erase() { _ = Storage.set(:local, storage_key, none) }
