// Holds the monster, and keeps him in step with the save, which every tab shares.
import ./rules/save { Save, to_take_up }
import ./rules/world { World }

// Every child meets the same monster.
pub const seed = 3

// The save is one text. It's written whole, so two tabs can't mix theirs.
pub const storage_key = "monster"

// The save as this tab last read or wrote it. If the save differs, another tab has changed him.
var known_text = load()

pub var world = World(seed, saved: @known_text)
live keepsake = @world.keepsake()

// His hairstyle and bows when this tab last had nothing to save. If his differ, this tab has
// changed him. `known_text` can't tell that, since saving can fail, or the save be damaged.
var settled_keepsake = @keepsake

// Catches up with any other tab, and then does something to him.
pub fn act(deed: fn(edit World)) {
  catch_up()
  deed(edit @world)
}

// This is for time and the seasons, which don't depend on what any tab has saved.
pub fn act_without_catching_up(deed: fn(edit World)) { deed(edit @world) }

pub fn replace_monster() {
  @world = World(seed)
  @settled_keepsake = @keepsake
  erase()
  @known_text = load()
}

// A change is saved at once, and nothing else ever is.
task keep_changes {
  restart on @keepsake

  save_changes()
}

fn save_changes() {
  claim before store(_) { load called }

  catch_up()
  if @keepsake == @settled_keepsake { return }
  @settled_keepsake = @keepsake
  text = @keepsake.write()
  if store(text) { @known_text = text }
}

// A tab that's frozen isn't told of another's saves, so it also looks as it comes back.
task follow_other_tabs {
  loop {
    await Window.wait_for(["storage", "visibilitychange", "pageshow"])
    catch_up()
  }
}

// Takes up whatever another tab has saved since this one last looked.
pub fn catch_up() {
  claim store never called

  text = load()
  if text == @known_text { return }
  count = @world.monster.coat.strands.size
  (was, now) = (Save.read(@known_text, count), Save.read(text, count))
  @known_text = text
  @world.take_up(to_take_up(now, was, @world.bows, @world.first_hairstyle) else return)
  @settled_keepsake = @keepsake
}

fn load() -> Text? { Storage.get(:local, storage_key) }

// If this returns false, play goes on, and the next change tries again.
fn store(text: Str) -> Bool { Storage.set(:local, storage_key, text) }

// This works even when the storage is full.
fn erase() { _ = Storage.set(:local, storage_key, none) }
