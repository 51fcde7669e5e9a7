// vdisk FOLDER COMMAND: layered virtual disks. This file has the command line.
import cli
import io
import ./amount { Amount }
import ./catalog { Catalog, Name }
import ./catalog_file
import ./create
import ./damage { Damage }
import ./disk
import ./draft
import ./drop
import ./family_files
import ./geometry { ClusterSize, DiskSize, Geometry, Offset }
import ./holes
import ./input
import ./merge
import ./rebase
import ./refusal { Refusal }
import ./remove
import ./reports
import ./revert
import ./snapshot
import ./store

// A command can only write its data through a Draft, and has to leave the rest to the store.
claim never uses files except [
  files.read,
  catalog_file.load,
  draft.Draft.flush,
  draft.Draft.finish,
  input.open,
  store.init,
  store.open,
  store.inspect,
  store.change,
]

// No code can change a file in place without looking for a second hard link.
claim never uses io.Folder.open_to_write except [family_files.open_in_place]

// A file is only ever made with the catalog's permissions.
claim before io.Folder.create_new(_, _, like, _, _) { like == family_files.catalog_name }
claim before io.Folder.open_to_write(_, _, may_create, _, _) { not may_create }

// The limits would allow perl any script. Only this function may run it, and a test says with what.
claim never uses programs except [holes.ask_system]

// Keeps a family of layered virtual disks in FOLDER. BYTES is a number such as 4096, 64K or 10G,
// or 8s for 512-byte sectors.
data Options { folder: cli.File, command: Command }

type Command =
  | init(Shape)                                   // start a family in a new or empty folder
  | create(disk: Name, Create)                    // add a blank base, or a layer over a disk
  | list                                          // list the disks
  | write(disk: Name, file: cli.File?, Position)  // write a file, or standard input, to a disk
  | read(disk: Name, Part)                        // print a disk's bytes
  | zero(disk: Name, Range)                       // zero a range, which hides what's beneath it
  | map(disk: Name, Part)                         // show which layer supplies each range
  | snapshot(disk: Name, name: Name)              // save a disk's state as a checkpoint
  | revert(disk: Name, Revert)                    // discard a disk's own clusters
  | merge(disk: Name, Merge)                      // fold the layers beneath a disk into it
  | rebase(disk: Name, Rebase)                    // move a disk onto another parent
  | detach(disk: Name)                            // make a disk a base of its own
  | remove(disk: Name)                            // delete a disk that nothing stands on
  | drop(layer: Names, Drop)                      // delete any layers, and keep the disks on them

type Names = List<Name> where it.size > 0

data Shape {
  size: Amount,      // the size of every disk
  cluster: Amount?,  // the size of a cluster (default: 64K)
}

data Create {
  on: Name?,  // the disk to stand on
}

data Position {
  at: Amount = Amount { bytes: 0 },  // where to start
}

data Part {
  at: Amount = Amount { bytes: 0 },  // where to start
  length: Amount?,                   // how much (default: the rest of the disk)
}

data Range {
  at: Amount = Amount { bytes: 0 },  // where to start
  length: Amount,                    // how much
}

data Revert {
  to: Name?,      // the disk to stand on afterward (default: the parent)
  dry_run: Bool,  // print what would happen, and change nothing
}

data Merge {
  through: Name?,  // the lowest layer to fold in (default: the parent)
  dry_run: Bool,   // print what would happen, and change nothing
}

data Rebase {
  onto: Name,  // the new parent
}

data Drop {
  dry_run: Bool,  // print what would happen, and change nothing
}

Options is cli.Cli { folder as "FOLDER", command as "COMMAND" }
Shape is cli.Cli { size as "--size BYTES", cluster as "--cluster BYTES" }
Create is cli.Cli { on as "--on PARENT" }
Revert is cli.Cli { to as "--to LAYER" }
Merge is cli.Cli { through as "--through LAYER" }
Rebase is cli.Cli { onto as "--onto PARENT" }
Position is cli.Cli { at as "--at BYTES" }
Range is cli.Cli { at as "--at BYTES", length as "--length BYTES" }
Part is cli.Cli { at as "--at BYTES", length as "--length BYTES" }

const default_cluster_size = 64 << 10

fn Shape.geometry(self) -> Geometry {
  disk_size = DiskSize.of(@size.bytes)
    else fail cli.invalid("vdisk", "--size has to be one or more whole 512-byte sectors")
  cluster_size = ClusterSize.of(@cluster?.bytes else default_cluster_size)
    else fail cli.invalid("vdisk", "--cluster has to be whole 512-byte sectors, from 1s to 64M")
  Geometry { disk_size, cluster_size }
}

fn run(options: Options) {
  path = options.folder.path()
  match options.command {
    :init(shape) => store.init(path, shape.geometry())
    :create(name, asked) => run_create(store.open(path), name, asked.on)
    :list => print(reports.listing(catalog_file.load(store.open(path))))
    :write(name, file, position) => run_write(store.open(path), name, file, position.at.bytes)
    :read(name, part) => run_read(store.open(path), name, part)
    :zero(name, range) => run_zero(store.open(path), name, range)
    :map(name, part) => run_map(store.open(path), name, part)
    :snapshot(name, checkpoint) => run_snapshot(store.open(path), name, checkpoint)
    :revert(name, asked) => run_revert(store.open(path), name, asked)
    :merge(name, asked) => run_merge(store.open(path), name, asked)
    :rebase(name, asked) => run_rebase(store.open(path), name, asked.onto)
    :detach(name) => run_rebase(store.open(path), name, none)
    :remove(name) => run_remove(store.open(path), name)
    :drop(names, asked) => run_drop(store.open(path), names, asked)
  }
}

fn run_create(folder: io.Folder, name: Name, parent: Name?) {
  store.change(folder, (edit family) => create.create(edit family, name, parent))
}

fn run_write(folder: io.Folder, name: Name, file: cli.File?, start: Offset) {
  source = input.open(file?.path(), folder, name, start)
  store.change(folder, (edit family) => disk.write(folder, edit family, name, start, source))
}

fn run_read(folder: io.Folder, name: Name, part: Part) {
  store.inspect(folder, family => {
    span = family.geometry.span(part.at.bytes, part.length?.bytes)
    io.with_stdout(add => disk.read(folder, family, name, span, add))
  })
}

fn run_zero(folder: io.Folder, name: Name, range: Range) {
  store.change(folder, (edit family) => {
    disk.zero(folder, edit family, name, family.geometry.span(range.at.bytes, range.length.bytes))
  })
}

fn run_map(folder: io.Folder, name: Name, part: Part) {
  family = catalog_file.load(folder)
  span = family.geometry.span(part.at.bytes, part.length?.bytes)
  io.with_stdout(add => reports.map(family, name, span, add))
}

fn run_snapshot(folder: io.Folder, name: Name, checkpoint: Name) {
  store.change(folder, (edit family) => snapshot.snapshot(edit family, name, checkpoint))
}

fn run_revert(folder: io.Folder, name: Name, asked: Revert) {
  change_or_preview(
    folder,
    asked.dry_run,
    (edit family) => reports.revert_summary(name, revert.revert(edit family, name, asked.to)),
    family => reports.revert_summary(name, revert.preview(family, name, asked.to)),
  )
}

fn run_merge(folder: io.Folder, name: Name, asked: Merge) {
  change_or_preview(
    folder,
    asked.dry_run,
    (edit family) => reports.merge_summary(merge.merge(folder, edit family, name, asked.through)),
    family => reports.merge_summary(merge.preview(folder, family, name, asked.through)),
  )
}

fn run_rebase(folder: io.Folder, name: Name, parent: Name?) {
  rebased = store.change(folder, (edit family) => rebase.rebase(folder, edit family, name, parent))
  print(reports.rebase_summary(name, parent, rebased))
}

fn run_remove(folder: io.Folder, name: Name) {
  store.change(folder, (edit family) => remove.remove(edit family, name))
}

fn run_drop(folder: io.Folder, names: [Name], asked: Drop) {
  change_or_preview(
    folder,
    asked.dry_run,
    (edit family) => reports.drop_summary(drop.drop(folder, edit family, names)),
    family => reports.drop_summary(drop.preview(folder, family, names)),
  )
}

// Both functions return the change's summary.
fn change_or_preview<E>(
  folder: io.Folder,
  is_dry_run: Bool,
  change: fn(edit Catalog) -> Text fails E,
  preview: fn(Catalog) -> Text fails E,
) {
  claim if is_dry_run { store.change never called }

  if is_dry_run {
    print(store.inspect(folder, is_dry_run: true, preview) + "dry run: nothing changed\n")
  } else {
    print(store.change(folder, change))
  }
}

fn print(text: Str) { io.with_stdout(add => add(text)) }

fn main() -> u8 {
  run(cli.read<Options>("vdisk")) catch failure {
    return match failure {
      Refusal(reason) => io.report(1, "vdisk: {reason}")
      cli.Error(mistake) => cli.report(mistake)
      Damage(damage) => io.report(3, "vdisk: {damage}")
      io.Error(cause) => io.report(3, "vdisk: {cause}")
    }
  }

  0
}
