// The files in a family's folder: what they're named, and how they're made and opened for writing.
// There's the file `catalog`, and a data file for each layer that stores clusters.
import codec
import file_details
import file_trees
import io
import system { Disk }
import ./damage { Damage }
import ./extents { FileId }
import ./refusal { Refusal }

pub const catalog_name = "catalog"
const scratch_prefix = ".incoming-"

pub fn short_file(file: FileId) -> Damage { :short_file(data_name(file)) }

pub fn data_name(file: FileId) -> Text { "{file}.clusters" }

// The reverse of `data_name`.
pub fn data_file(name: Str) -> FileId? {
  file = try FileId.of(try name.cut('.').0.to_int())
  if name == data_name(file) { file } else { none }
}

// Whether the name is one that a command only uses while it runs.
pub fn is_temporary(name: Str) -> Bool {
  name.starts_with(scratch_prefix) or is_unfinished_catalog(name)
}

// A save writes `.catalog.HEX.saving~`, and then renames it.
fn is_unfinished_catalog(name: Str) -> Bool {
  rest = name.strip_prefix(".{catalog_name}.") else return false
  rest.count(".") == 1 and file_trees.is_unfinished(name)
}

// A file with a second name may be part of another family, as after `cp -al`. That has a lock of
// its own, and its catalog may point to slots that are free in this one.
pub fn is_linked(folder: io.Folder, name: Str) -> Bool {
  file_details.metadata_in(folder, name) is some(found) and found.kind is :file and found.links > 1
}

pub fn check_unlinked(folder: io.Folder, name: Str) {
  if is_linked(folder, name) { fail Refusal.has_hard_link(name) }
}

// This is the only way to write to a file that's there already, or to shorten one.
pub fn open_in_place(folder: io.Folder, name: Str) -> io.File {
  claim before io.Folder.open_to_write(_, opened, _, _, _) { is_linked(_, opened) returned false }

  check_unlinked(folder, name)
  folder.open_to_write(name, create: false, durable: false)
}

// The file gets the catalog's mode, group and ACL, whatever the umask, and is private until then.
fn create_file(folder: io.Folder, name: Str) -> io.File {
  folder.create_new(name, replacing: catalog_name, mode: 0o600)
}

// Makes the file of a layer that stores nothing yet. One that a killed command left isn't used
// again, since it may have a second name or other permissions.
pub fn create_data_file(folder: io.Folder, file: FileId) -> io.File {
  folder.remove(data_name(file), durable: false)
  create_file(folder, data_name(file))
}

// Returns a file that has no name, so it's gone once it's closed. It's in the family's folder since
// it may be as large as a disk.
pub fn scratch_file(folder: io.Folder) -> io.File {
  name = "{scratch_prefix}{codec.hex(Random.bytes(16))}"
  file = create_file(folder, name)
  folder.remove(name, durable: false)
  file
}

// Leaves out the file's times, which would take the disk another write.
pub fn sync_data(file: io.File) {
  claim if succeeds { Disk.sync returned :done }

  match Disk.sync(file.handle, false) {
    :done => {}
    :failed(reason) => fail file.error(reason)
  }
}
