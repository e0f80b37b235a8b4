// Keeps whole captures, each in a file of its own.
//
// The journal says which files count. A file is synced before the entry that names it is written,
// and is only deleted once the journal no longer names it. So whenever the daemon is cut off, the
// worst that can be left is a spare file, which is one that no page uses.
import codec
import error
import io
import sha256
import ./page { Kept, Slot }
import ./state { State }

const max_kept_bytes = 1 << 20

// A page has files for its last two captures, and room for the next one until that's in the
// journal.
const slots: List<Slot> = [0, 1, 2]

pub data Archive { folder: Path }

// Returns none if the capture is too large to keep, or its page has been removed.
pub fn Archive.keep(self, state: State, url: Str, content: [u8]) -> Kept? {
  claim if succeeds {
    (result is not none) == (content.size <= 1_048_576 and state.pages.has(url))
  }

  // It's on the disk by the time that it can be named, and never in place of a capture that counts.
  claim if succeeds and result is some(kept) {
    kept.digest == sha256.sha256(content)
      and not is_in_use(state, url, kept.slot)
      and any io.save_private(_, saved) returned _ { saved == content }
  }

  if content.size > max_kept_bytes { return none }
  page = try state.pages.get(url)
  slot = slots.first_where(slot => not page.uses(slot)) else panic("a page uses at most two")
  {
    io.make_private_folders(@folder)
    io.save_private(@path(url, slot), content)
  } catch e {
    // As with the journal, the details are for the operator and not for the reports.
    Log.line("a capture couldn't be kept: {e}")
    fail error.other("it can't be saved now")
  }

  Kept { slot, digest: sha256.sha256(content) }
}

// Returns none if the capture wasn't kept, or if its file is missing or damaged.
pub fn Archive.read(self, url: Str, kept: Kept?) -> List<u8>? {
  claim if result is some(content) { kept?.digest == sha256.sha256(content) }

  Kept { slot, digest } = try kept
  content = io.read(@path(url, slot), max_kept_bytes) catch e {
    Log.line("a capture of {url} can't be read: {e}")
    return none
  }

  if sha256.sha256(content) != digest {
    Log.line("a capture of {url} is damaged")
    return none
  }

  content
}

// Deletes the spare files of just these pages. The journal has to be in order, or a restart
// could still need them.
pub fn Archive.delete_spare_files_of(self, state: State, urls: [Text]) {
  for url in urls {
    for slot in slots {
      if not is_in_use(state, url, slot) { io.remove(@path(url, slot), durable: false) }
    }
  }

  io.sync(@folder)
}

// Goes through the whole folder for spare files, such as those left by a crash. The journal has to
// be in order for this too.
pub fn Archive.delete_all_spare_files(self, state: State) {
  names = io.list_names(@folder) catch io.Error { reason: :missing, .. } { return }
  var in_use = Set<Text>(), trouble: io.Error? = none
  for url, page in state.pages {
    for slot in slots {
      if page.uses(slot) { in_use.add(file_name(url, slot)) }
    }
  }

  for name in names {
    if in_use.has(name) { continue }

    // One file that can't be deleted mustn't keep the others there.
    io.remove("{@folder}/{name}", durable: false) catch e { trouble = e }
  }

  io.sync(@folder)
  if trouble is some(e) { fail e }
}

fn is_in_use(state: State, url: Str, slot: Slot) -> Bool {
  state.pages.get(url) is some(page) and page.uses(slot)
}

fn Archive.path(self, url: Str, slot: Slot) -> Path { "{@folder}/{file_name(url, slot)}" }

// A URL may be too long for a name.
fn file_name(url: Str, slot: Slot) -> Text { "{codec.hex(sha256.sha256(url))}.{slot}" }
