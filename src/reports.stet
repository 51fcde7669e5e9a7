// The tables that commands print.
import unicode
import ./catalog { Catalog, Name }
import ./extents { FileId }
import ./fold { Outcome }
import ./geometry { Span }
import ./merge { Merged }
import ./rebase { Rebased }
import ./rehearsal { Dropped }
import ./revert { Reverted }

// A row for each disk, with how many clusters the layer itself stores and has zeroed.
pub fn listing(family: Catalog) -> Text {
  var rows: List<List<Text>> = [["DISK", "PARENT", "STORED", "ZEROED"]]
  for layer in family.tree_order() {
    totals = family.own(layer).totals()
    parent: Str = if family.layers[layer].parent is some(beneath) {
      family.name(beneath)
    } else {
      "-"
    }

    var row: List<Text> = [family.name(layer), parent, "{totals.stored}", "{totals.zeroed}"]
    if family.layers[layer].is_checkpoint { row.push("checkpoint") }
    rows.push(row)
  }

  geometry = family.geometry
  "disks of {geometry.disk_size} bytes, in clusters of {geometry.cluster_size}\n"
    + unicode.format_table(rows, [:left, :left, :right, :right])
}

// `empty` is for clusters that no layer has.
type Kind = data | zeroed | empty

data Range { start: Int, end: Int, file: FileId?, kind: Kind }

// Prints a row for each range of bytes, with the layer that supplies it. There can be millions, so
// one pass finds the widths of the columns and a second prints.
pub fn map<E>(family: Catalog, name: Name, span: Span, add: fn([u8]) fails E) {
  chain = family.chain(family.find(name))
  var last_start = 0, longest = 0, kind_width = "KIND".size
  each_range(family, chain, span, range => {
    last_start = range.start
    longest = max(longest, range.end - range.start)
    kind_width = max(kind_width, range.kind.name.size)
  })

  start_width = max("START".size, "{last_start}".size)
  length_width = max("LENGTH".size, "{longest}".size)
  add("{"START".pad_start(start_width)}  {"LENGTH".pad_start(length_width)}  ")
  add("{"KIND".pad_end(kind_width)}  LAYER\n")

  names = Map.of(chain, layer => (family.layers[layer].file, Text(family.name(layer))))
  blank_rows = Kind.all.map(kind => {
    "{" ".repeat(start_width + 2 + length_width)}  {kind.name.pad_end(kind_width)}  "
  })

  var rows = List<u8>()
  each_range(family, chain, span, range => {
    row = rows.size
    rows.extend(blank_rows[Int(range.kind)])
    put_number(edit rows[row..][..start_width], range.start)
    put_number(edit rows[row + start_width + 2..][..length_width], range.end - range.start)
    if range.file is some(file) { rows.extend(names[file]) } else { rows.push('-') }
    rows.push('\n')
    if rows.size > 60_000 {
      add(rows)
      rows.clear()
    }
  })

  add(rows)
}

// Writes the digits at the right of the column.
fn put_number(edit column: [u8], number: Int) {
  var rest = u64(number), at = column.size
  loop {
    at -= 1
    column[at] = '0' + u8(rest % 10)
    rest /= 10
    if rest == 0 { break }
  }
}

// Neighbors of one kind in one layer make one range, wherever they are in its file.
fn each_range<E>(family: Catalog, chain: [Size], span: Span, visit: fn(Range) fails E) {
  size = family.geometry.cluster_size
  var range = Range { start: span.start, end: span.start, file: none, kind: :empty }
  for (first, last) in family.windows(chain, span.start / size, span.end.ceil_div(size)) {
    view = family.view(chain, first, last)
    var cluster = first, next: Size = 0
    while cluster < last {
      stretch = view.stretch(edit next, cluster)
      file = stretch.source?.file
      kind: Kind = match stretch.source?.content {
        some(:stored(_)) => :data
        some(:zeroed) => :zeroed
        none => :empty
      }

      if file != range.file or kind != range.kind {
        if range.start < range.end { visit(range) }
        range = Range { start: range.end, end: range.end, file, kind }
      }

      cluster = min(stretch.end, last)
      range.end = min(cluster * size, span.end)
    }
  }

  if range.start < range.end { visit(range) }
}

pub fn merge_summary(merged: Merged) -> Text {
  outcome = merged.outcome
  var summary = outcome_line(outcome)
  if outcome.down_into is not none { summary.add("the result is named {outcome.disk}\n") }

  shared = merged.kept.filter(layer => not layer.is_checkpoint)
  checkpoints = merged.kept.filter(layer => layer.is_checkpoint)
  summary.add(name_line("removed", merged.removed))
  summary.add(name_line("kept for other layers", shared.map(layer => layer.name)))
  summary.add(name_line("kept as checkpoints", checkpoints.map(layer => layer.name)))
  summary
}

pub fn drop_summary(turns: [Dropped]) -> Text {
  var summary = ""
  for turn in turns {
    for outcome in turn.outcomes.sorted_by(each => each.disk[..]) {
      summary.add(outcome_line(outcome))
    }

    summary.add(name_line("removed", [turn.layer]))
  }

  summary
}

fn outcome_line(outcome: Outcome) -> Text {
  (disk, copied) = (outcome.disk, clusters(outcome.copied))
  keeper = outcome.down_into else return "merged up into {disk}, and copied {copied}\n"
  "merged {disk} down into {keeper}, and copied {copied} instead of {outcome.upward_cost}\n"
}

fn name_line(label: Str, names: [Text]) -> Text {
  if names.is_empty() { "" } else { "{label}: {names.join(" ")}\n" }
}

pub fn rebase_summary(name: Name, parent: Name?, rebased: Rebased) -> Text {
  outcome = if parent is some(beneath) { "moved {name} onto {beneath}" } else { "detached {name}" }
  "{outcome}, copied {clusters(rebased.copied)} and zeroed {rebased.zeroed}\n"
}

pub fn revert_summary(name: Name, reverted: Reverted) -> Text {
  "reverted {name} to {reverted.to}, and discarded {clusters(reverted.discarded)}\n"
}

fn clusters(count: Int) -> Text { "{count} {if count == 1 { "cluster" } else { "clusters" }}" }
