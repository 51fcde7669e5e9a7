// The reasons for which a command is refused. A refused command has changed nothing.

pub type Refusal =
  | no_such_disk(Text)
  | name_taken(Text)

pub Refusal is Shown {
  fn text(self) -> LogLine {
    match self {
      :no_such_disk(name) => "there's no disk named {name}"
      :name_taken(name) => "there's already a disk named {name}"
    }
  }
}
