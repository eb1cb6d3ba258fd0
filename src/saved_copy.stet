// One window's copy of what's saved for its manual. It goes on working when nothing can be saved.
import ./saved { Change, Saved }
import ./store { Store }

pub type SavedCopy {
  store: Store?,
  // What was last read or written, with the unsaved changes made to it.
  pub readonly known: Saved = Saved {},
  unsaved: List<Change> = [],
}

pub fn SavedCopy.new(take store: Store?) -> SavedCopy { SavedCopy { store } }

pub fn SavedCopy.is_in(self, store: Store) -> Bool { @store?.name == store.name }

// Takes in what other windows have saved. Returns false if that's damaged or can't be read.
pub fn SavedCopy.read(edit self) -> Bool {
  store = @store else return true
  match store.read() catch _ { return false } {
    :missing => {}
    :damaged(_) => return false
    :intact(saved) => {
      @known = saved
      @known.apply(@unsaved)
    }
  }

  true
}

// Makes the changes, and saves them with any earlier ones that weren't. Returns false if it can't.
pub fn SavedCopy.change(edit self, changes: [Change]) -> Bool {
  @known.apply(changes)
  @unsaved.extend(changes)
  store = @store else return false
  @known = store.update(@known, @unsaved) catch _ { return false }
  @unsaved.clear()
  true
}
