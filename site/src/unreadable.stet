// Saved text that couldn't be read as a plan, and hasn't been dismissed.
import browser
import page { StorageArea }
import storage
import ./desk { storage_key }

// There's more than one only if the plan was damaged again before the warning was dismissed.
pub var texts = find_texts()

live other_tabs = storage.watch(storage_key, on.outside_change: look_again())

// A tab that was frozen can miss the damage, and then save over it.
task look_after_each_change {
  restart on desk.plan

  look_again()
}

data Entry { area: StorageArea, key: Text, text: Text }

// Such a text is under the plan's own key until a save replaces it. The slot then keeps it under
// "time-off.unread", or "time-off.unread.2" and so on. Earlier versions saved in :local.
fn entries() -> List<Entry> {
  var found = List<Entry>()
  for area in [StorageArea.local, :unsent] {
    for key in Storage.keys(area) {
      text = Storage.get(area, key) else continue
      is_set_aside = key.starts_with("{storage_key}.unread")
      if is_set_aside or (key == storage_key and not desk.can_read(text)) {
        found.push(Entry { area, key, text })
      }
    }
  }

  found
}

fn find_texts() -> Set<Text> { Set.of(entries().map(entry => entry.text)) }

fn look_again() { @texts = find_texts() }

pub fn download() {
  for text in @texts { Files.download(File([text], "time-off-unreadable.txt")) }
}

// The text may be the only copy of someone's work, so it's moved to another key and not erased.
// It's removed first, since there may not be room for it twice.
pub fn dismiss() {
  for entry in entries() {
    if @texts.has(entry.text) and desk.remove_damaged(entry.area, entry.key) {
      _ = Storage.set(entry.area, "dismissed.{entry.key}", entry.text)
    }
  }

  look_again()
}
