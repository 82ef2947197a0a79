// Where in the browser's storage the work is kept.
import page

pub const storage_key = "who-drove-these-miles"

// A crash loses the latest work in :local, where earlier versions saved. So that's moved to
// :unsent, or left in use if it can't be.
pub fn settle() -> page.StorageArea {
  older = Storage.get(:local, storage_key) else return :unsent
  if Storage.get(:unsent, storage_key) is not none { return :unsent }
  if not Storage.set(:unsent, storage_key, older) { return :local }
  _ = Storage.set(:local, storage_key, none)
  :unsent
}
