// What's only needed for a folder from before maps had stamps.
//
// Those versions saved a blank map before the rename, and left the same map as the receipt. During
// a handover they kept the file's inode in `ID.finish`, which is no longer written.

part of folder_store

fn older_marker_name(id: u64) -> Text { "{id}.finish" }

// A blank map only counts as a receipt if it's all that's left of its transfer.
fn FolderStore.is_older_receipt(self, id: u64) -> Bool {
  for name in [part_name(id), sync_marker_name(id), older_marker_name(id)] {
    if @folder.readable.stat(name) is not none { return false }
  }

  true
}

spec fn found_no_working_file(id: u64) -> Bool {
  was_missing(part_name(id))
    and was_missing(sync_marker_name(id))
    and was_missing(older_marker_name(id))
}

spec fn was_missing(name: Str) -> Bool { grants.Readable.stat(name: name) returned none }

// The marker has only an inode, which a leftover may have come by since. That's too little for a
// `.part` file to replace one that's already named `to`.
fn FolderStore.identity_in_older_marker(self, id: u64, to: Text?) -> Identity? {
  name = older_marker_name(id)
  marker = try @folder.readable.stat(name)
  named = if to is some(final) { @folder.readable.stat(final) } else { none }
  found = try (named else @folder.readable.stat(part_name(id)))
  if @folder.readable.read(name) != u64.wrap(found.inode).le_bytes() { return none }
  if found.modified <= marker.modified { identity_of(found) } else { none }
}

fn FolderStore.remove_older_marker(self, id: u64) {
  @folder.remove(older_marker_name(id), durable: false)
}
