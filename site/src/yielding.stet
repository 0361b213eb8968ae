// Saves records so that a change which couldn't be saved gives way to another tab's later one.
//
// Left to itself, an unsaved record hides what another tab has saved of it since, and would replace
// that at this tab's next save. So until then, the other tab's changes are read from the disk.
import json { Json }
import storage

// `name` is the one that `records` are stored under.
pub helper writer<T: Json + Copy + Owned + Equal>(records: storage.records<T>, name: Str) {
  live folder = "{name}/"

  // The keys that this tab last saved, or is still trying to.
  var last_batch = Set<Text>()
  var outside_changes = 0
  live other_tabs = storage.watch(@folder, on.outside_change: @outside_changes += 1)

  pub fn set(key: Str, record: T) {
    if records.is_saved { @last_batch = Set() }
    @last_batch.add(key)
    records.set(key, record)
  }

  task follow_disk {
    run while records.has_failed

    var heard = @outside_changes
    var before = await on_disk<T>(@folder) else return
    loop {
      await until @outside_changes != heard
      heard = @outside_changes
      now = await on_disk<T>(@folder) else continue
      for key, record in now {
        if @last_batch.has(key) and record != before.get(key) { records.set(key, record) }
      }

      before = now
    }
  }
}

fn on_disk<T: Json + Copy + Owned>(folder: Text) -> Map<Text, T>? {
  var found = Map<Text, T>()
  for (path, file) in try await Storage.files(folder) {
    text = await Files.read_text(file) else continue
    found[path[folder.size..]] = json.try_decode<T>(text) else continue
  }

  found
}
