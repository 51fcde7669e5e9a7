// What can be wrong with a family's files.

pub type Damage = bad_catalog | short_file(name: Text)

pub Damage is Shown {
  fn text(self) -> LogLine {
    match self {
      :bad_catalog => "the catalog is damaged"
      :short_file(name) => "the data file {name} is too short"
    }
  }
}
