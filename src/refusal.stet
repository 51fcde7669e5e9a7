// The reasons for which a command is refused. A refused command has changed nothing.

pub type Refusal =
  | no_family
  | folder_in_use
  | no_such_disk(Text)
  | name_taken(Text)
  | has_dependent(disk: Text, dependent: Text)
  | is_checkpoint(Text)
  | past_end(disk_size: Int)
  | changes_input(file: Text)
  | has_hard_link(file: Text)
  | is_base(Text)
  | nothing_to_revert_to(Text)
  | not_beneath(layer: Text, disk: Text)
  | would_loop(disk: Text, parent: Text)

pub Refusal is Shown {
  fn text(self) -> LogLine {
    match self {
      :no_family => "there are no disks in that folder. Start with init"
      :folder_in_use => "that folder isn't empty"
      :no_such_disk(name) => "there's no disk named {name}"
      :name_taken(name) => "there's already a disk named {name}"
      :has_dependent(disk, dependent) =>
        "the disk {disk} has to stay as it is, since {dependent} depends on it"
      :is_checkpoint(disk) => "the disk {disk} has to stay as it is, since it's a checkpoint"
      :past_end(disk_size) => "that goes past the end of the disk, which has {disk_size} bytes"
      :changes_input(file) => "the input is the file {file}, which this write changes. Use a copy"
      :has_hard_link(file) =>
        "the file {file} has a second hard link, so a change would show there too"
      :is_base(disk) => "the disk {disk} is a base, so there's nothing to merge it with"
      :nothing_to_revert_to(disk) => "the disk {disk} is a base, so name a layer with --to"
      :not_beneath(layer, disk) => "the disk {layer} isn't beneath {disk}"
      :would_loop(disk, parent) => "on {parent}, the disk {disk} would stand on itself"
    }
  }
}
