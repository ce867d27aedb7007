// A handover gives a whole image its final name, in three durable steps:
//
//   1. `save_map` stamps the map as begun, with the identity of `ID.part`.
//   2. That file is renamed.
//   3. If that same file then has the name, the map is stamped as a receipt.
//
// The receiver can be killed between any two, so a handover starts by asking `progress_of` which
// steps are left.

part of folder_store

// How far a handover has got. The Identity is that of the image's own file.
type Progress =
  | ready(Identity)    // It's still `ID.part`.
  | blocked            // It's still `ID.part`, and something is in the place of one of its folders.
  | renamed(Identity)  // It has its name, but no receipt.
  | done               // It has a receipt, which outranks any file that lies beside it.
  | lost               // It has no receipt, and isn't under either name.

// `stamp` is that of the whole map that's saved under `map_id`. That's the image's own id, unless
// someone has put the map under another's name.
fn FolderStore.progress_of(
  self,
  image: Image,
  label: Label?,
  map_id: u64,
  stamp: Stamp,
) -> Progress {
  if @is_receipt(map_id, stamp) { return :done }

  // A file that's only reached through a link doesn't have the name, so it isn't looked for there.
  is_blocked = label is some(known) and @has_obstacle(known)
  from = part_name(image.id)
  to: Text? = if is_blocked { none } else { final_name(image, label) }
  identity = @expected_identity(image.id, stamp, to) else return :lost

  // A labeled image's rename may be a link and then a removal, and so leave both names. Only an
  // unlabeled one is ready just by being `ID.part`.
  if label is none and @has_file(from, image, identity) { return :ready(identity) }
  if to is some(name) and @has_file(name, image, identity) { return :renamed(identity) }
  if not @has_file(from, image, identity) { return :lost }
  if is_blocked { :blocked } else { :ready(identity) }
}

fn final_name(image: Image, label: Label?) -> Text {
  if label is some(known) { labeled_name(known) } else { image_name(image.id) }
}

fn FolderStore.hand_over_unlabeled(edit self, image: Image) {
  // While the file is open, no other can get its inode.
  _kept_open = @files.swap_remove(image.id)
  map = @read_whole_map(image.id) else fail disturbed(image)
  (from, to) = (part_name(image.id), image_name(image.id))

  identity = match @progress_of(image, none, image.id, map.stamp) {
    :done => return @sync_receipt(image)
    :lost | :blocked => fail disturbed(image)
    :ready(own) => {
      @folder.rename(from, to)
      own
    }
    :renamed(own) => {
      // The run that renamed it may have been killed before that was durable.
      @folder.sync_parent(to)
      own
    }
  }

  if not @has_file(to, image, identity) { fail disturbed(image) }
  @write_receipt(image, map)
}

fn FolderStore.hand_over_labeled(edit self, image: Image, label: Label) -> Handover {
  checked = @files.swap_remove(image.id)
  map = @read_whole_map(image.id) else return :lost
  (from, to) = (part_name(image.id), labeled_name(label))

  match @progress_of(image, label, image.id, map.stamp) {
    :done => @sync_receipt(image)
    :lost => return :lost
    :blocked => return :name_taken
    :ready(identity) => {
      @make_folders(label)

      // A rename moves whatever has the name, so the file is looked for just before and just after.
      if not @has_file(from, image, identity) { return :lost }
      @folder.rename_new(from, to) catch io.Error { reason: :exists, .. } { return :name_taken }
      if not @has_file(to, image, identity) { return :lost }
      @write_receipt(image, map)
    }
    :renamed(_) if checked is none => {
      // Once a file is closed and removed, another image's can come by its identity.
      @files[image.id] = @folder.open(to, :read, none)
      return :in_doubt
    }
    :renamed(_) => {
      // The run that renamed it may have been killed before that was durable.
      @folder.sync_parent(to)
      @folder.remove(from)
      @write_receipt(image, map)
    }
  }

  :handed_over
}

// ## Receipts

// Whether the map that's saved under this id, with this stamp, says that its image was handed over.
fn FolderStore.is_receipt(self, id: u64, stamp: Stamp) -> Bool {
  claim if succeeds {
    result == (stamp == :handed_over or (stamp == :blank and found_no_working_file(id)))
  }

  match stamp {
    :handed_over => true
    :begun(_) => false
    :blank => @is_older_receipt(id)
  }
}

fn FolderStore.write_receipt(self, image: Image, map: WholeMap) {
  @folder.save(map_name(image.id), WholeMap { ..map, stamp: :handed_over }.encode())
  @remove_older_marker(image.id)
}

// The run that wrote it may have been killed before it was durable.
fn FolderStore.sync_receipt(self, image: Image) { @folder.sync_parent(map_name(image.id)) }

// ## Knowing the image's own file

// Which file a map vouches for, if its handover has begun. That file may already be named `to`.
fn FolderStore.expected_identity(self, id: u64, stamp: Stamp, to: Text?) -> Identity? {
  match stamp {
    :begun(identity) => identity
    :handed_over => none
    :blank => @identity_in_older_marker(id, to)
  }
}

// Whether a name leads to the file that an image's map vouches for.
fn FolderStore.has_file(self, name: Str, image: Image, identity: Identity) -> Bool {
  found = @folder.readable.stat(name) else return false
  found.size == image.size and identity == identity_of(found)
}

// A removed file's inode is soon used again, so the time of its last write counts too. The device
// is left out, since its number can change when the machine restarts.
internal fn identity_of(file: io.Stat) -> Identity {
  var identity: Identity = [0; 20]
  identity.store_le64(0, u64.wrap(file.inode))
  identity.store_le64(8, u64.wrap(file.modified.seconds))
  identity.store_le32(16, u32.wrap(file.modified.subsecond_nanos))
  identity
}

// ## A label's folders

// Whether something else is where one of a label's folders should be. That includes a link to a
// folder, which could lead out of `images`.
fn FolderStore.has_obstacle(self, label: Label) -> Bool {
  for name in label.folders() {
    if @folder.readable.stat(folder_name(name)) is some(found) and found.kind != :folder {
      return true
    }
  }

  false
}

fn FolderStore.make_folders(self, label: Label) {
  claim if succeeds {
    every name in label.folders() {
      grants.Writable.make_folders(name: folder_name(name), durable: true) returned _
    }
  }

  @folder.make_folders("images")

  // Of the folders that an interrupted run left, one call would only make the deepest durable.
  for name in label.folders() { @folder.make_folders(folder_name(name)) }
}
