// The one text that's kept on this device. It's written whole, so two tabs can't mix theirs.

pub const storage_key = "monster"

pub fn load() -> Text? { Storage.get(:local, storage_key) }

// If this returns false, play goes on, and the next change tries again.
pub fn save(text: Str) -> Bool { Storage.set(:local, storage_key, text) }

// This works even when the storage is full.
pub fn erase() { _ = Storage.set(:local, storage_key, none) }
