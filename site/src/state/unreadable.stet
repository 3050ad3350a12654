// What the browser has held in place of a lab. Each text is kept until it's discarded.
import storage
import ./saved_lab { lab_key }

pub var texts = find_texts()

live other_tabs = storage.watch(lab_key, on.outside_change: look_again())

// Before the slot saves over text that it can't read, it copies that to "lab.unread", or if that's
// taken to "lab.unread.2" and so on.
fn find_keys() -> List<Text> {
  Storage.keys(:local).filter(
    key => key.starts_with("{lab_key}.unread") or (key == lab_key and saved_lab.is_unreadable)
  )
}

fn find_texts() -> Set<Text> {
  Set.of(find_keys().filter_map(key => Storage.get(:local, key)))
}

pub fn look_again() {
  saved_lab.read_again()
  @texts = find_texts()
}

pub fn discard(text: Str) {
  look_again()
  for key in find_keys() {
    if Storage.get(:local, key) == text { _ = Storage.set(:local, key, none) }
  }

  look_again()
}
