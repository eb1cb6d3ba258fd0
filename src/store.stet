// The file that has what's saved for one manual. Windows take turns to change it.
import file_details
import io
import settings
import ./digest { digest }
import ./saved { Change, Saved, decode }

// A window that was stopped while it saved mustn't freeze the others.
const longest_wait = 2s

pub type Store { folder: Path, pub readonly name: Text }

// Returns none if there's no home folder, or if the manual has no real path, as with a pipe.
pub fn Store.of(manual: Path) -> Store? {
  folder = try (settings.path("HOME/.local/state/reflow") catch _ { none })
  real_path = io.real_path(manual) catch _ { return none }
  Store { folder, name: name_for(real_path) }
}

fn name_for(contents: [u8]) -> Text { u64.wrap(digest(contents)).hex(16) }

pub type Contents = missing | intact(Saved) | damaged(List<u8>)

pub fn Store.read(self) -> Contents {
  // Unlike io.read, this can't wait forever on a pipe.
  contents = file_details.open_regular_file("{@folder}/{@name}").read_all() catch e {
    if e.reason is :missing | :not_folder { return :missing }
    fail e
  }

  if decode(contents) is some(intact) { :intact(intact) } else { :damaged(contents) }
}

// Makes the changes to what's saved now, and returns the result. If that's missing or damaged, it
// starts from `known`.
pub fn Store.update(self, known: Saved, changes: [Change]) -> Saved {
  // It takes its turn first, and never writes over what it couldn't read.
  claim before Store.read(_) { io.lock returned _ }
  claim before io.save_private(_, _) { Store.read returned _ }

  io.make_folders(@folder)
  _lock = io.lock("{@folder}/{@name}.lock", wait: longest_wait)
  var current = match @read() {
    :missing => copy known
    :intact(intact) => intact
    :damaged(contents) => {
      // It's named for its contents, so that it never replaces what was set aside before.
      io.save_private("{@folder}/{@name}.damaged-{name_for(contents)}", contents)
      copy known
    }
  }

  current.apply(changes)
  io.save_private("{@folder}/{@name}", current.encode())
  current
}
