// Gives back the room that no layer needs: what a change has freed, and what one that failed or was
// killed has left. The folder has to be locked, and `saved` has to be the durable catalog.
import io
import ./catalog { Catalog }
import ./extents { FileId }
import ./family_files { data_name, is_linked, open_in_place }
import ./journal { Journal }
import ./refusal { Refusal }

// Looking through the whole folder would slow down every small change. So an entry of the journal
// has a *stamp*, which changes whenever a file in the folder is made or removed.
pub fn stamp(folder: io.Folder) -> u64 {
  // This goes up when `reclaim` learns to clear more, so that no stamp from before then matches.
  version: u64 = 1
  time = (folder.stat() else fail Refusal.no_family).modified
  u64.wrap(time.seconds) *% 1_000_000_000 +% u64(time.subsecond_nanos) +% version
}

// Whether the last change finished, and the folder still has its stamp. If so there's nothing to
// look for, and the next change only has to reclaim the room of its own layer.
pub fn is_tidy(folder: io.Folder, found: Journal?) -> Bool {
  found is some(last) and last.status is :unused and last.stamp == stamp(folder)
}

// Reclaims the room of every layer, and removes temporary files and those of no layer.
pub fn reclaim(folder: io.Folder, saved: Catalog) {
  var owners = Map<FileId, Size>()
  for position, layer in saved.layers { owners[layer.file] = position }
  for name in folder.list_names() {
    file = family_files.data_file(name)
    if file is some(number) and owners.get(number) is some(layer) {
      reclaim_layer(folder, saved, layer)
    } else if file is not none or family_files.is_temporary(name) {
      folder.remove(name, durable: false)
    }
  }
}

// Cuts a data file after the last slot in use, unless it's linked, or removes it if there's none.
pub fn reclaim_layer(folder: io.Folder, saved: Catalog, layer: Size) {
  claim before io.File.resize(_, kept) { not saved.is_intact() or fits_in(saved, layer, kept) }
  claim before io.Folder.remove(_, _, _) { not saved.is_intact() or fits_in(saved, layer, 0) }

  name = data_name(saved.layers[layer].file)
  found = folder.stat(name) else return
  size = saved.own(layer).totals().slots * saved.geometry.cluster_size
  if size == 0 {
    folder.remove(name, durable: false)
  } else if found.size > size and not is_linked(folder, name) {
    open_in_place(folder, name).resize(size)
  }
}

// Whether all of the layer's data is in the first `size` bytes of its file.
spec fn fits_in(family: Catalog, layer: Size, size: Int) -> Bool {
  every cluster: Int {
    if extents.slot_of(family.content(layer, cluster), cluster) is some(slot) {
      (slot + 1) * family.geometry.cluster_size <= size
    }
  }
}

// No disk is harmed by this, and the next change tries again.
pub fn warn_of_unused_space(cause: LogLine) {
  Log.line("vdisk: unused space wasn't freed: {cause}")
}
