// The tables that commands print.
import unicode
import ./catalog { Catalog, Name }
import ./disk
import ./extents { FileId }
import ./geometry { Span }
import ./merge { Merged }
import ./rebase { Rebased }

// A row for each disk, with how many clusters the layer itself stores and has zeroed.
pub fn listing(family: Catalog) -> Text {
  var rows: List<List<Text>> = [["DISK", "PARENT", "STORED", "ZEROED"]]
  for layer in family.tree_order() {
    totals = family.own(layer).totals()
    parent: Str = if family.layers[layer].parent is some(beneath) {
      family.name(beneath)
    } else {
      "-"
    }

    rows.push([family.name(layer), parent, "{totals.stored}", "{totals.zeroed}"])
  }

  geometry = family.geometry
  "disks of {geometry.disk_size} bytes, in clusters of {geometry.cluster_size}\n"
    + unicode.format_table(rows, [:left, :left, :right, :right])
}

// `empty` is for clusters that no layer has.
type Kind = data | zeroed | empty

type Range { start: Int, end: Int, file: FileId?, kind: Kind }

// A row for each range of bytes, with the layer that supplies it.
pub fn map(family: Catalog, name: Name, span: Span) -> Text {
  var owners = Map<FileId, Size>()
  for position, layer in family.layers { owners[layer.file] = position }
  var rows: List<List<Text>> = [["START", "LENGTH", "KIND", "LAYER"]]
  for range in ranges(family, name, span) {
    layer: Str = if range.file is some(file) { family.name(owners[file]) } else { "-" }
    rows.push(["{range.start}", "{range.end - range.start}", range.kind.name, layer])
  }

  unicode.format_table(rows, [:right, :right, :left, :left])
}

// Neighbors of one kind in one layer make one range, wherever they are in its file.
fn ranges(family: Catalog, name: Name, span: Span) -> List<Range> {
  size = family.geometry.cluster_size
  view = disk.view(family, name, span)
  var found = List<Range>(), at = span.start, next: Size = 0
  while at < span.end {
    stretch = view.stretch(edit next, at / size)
    end = min(min(stretch.end, family.geometry.cluster_count()) * size, span.end)
    file = stretch.source?.file
    kind: Kind = match stretch.source?.content {
      some(:stored(_)) => :data
      some(:zeroed) => :zeroed
      none => :empty
    }

    if edit found.last() is some(last) and last.file == file and last.kind == kind {
      last.end = end
    } else {
      found.push(Range { start: at, end, file, kind })
    }

    at = end
  }

  found
}

pub fn merge_summary(name: Name, merged: Merged) -> Text {
  var summary = if merged.down_into is some(keeper) {
    "merged {name} down into {keeper}, and copied {clusters(merged.copied)}"
      + " instead of {merged.upward_cost}\nthe result is named {name}\n"
  } else {
    "merged up into {name}, and copied {clusters(merged.copied)}\n"
  }

  if not merged.removed.is_empty() { summary.add("removed: {merged.removed.join(" ")}\n") }
  if not merged.kept.is_empty() {
    summary.add("kept for other layers: {merged.kept.join(" ")}\n")
  }

  summary
}

pub fn rebase_summary(name: Name, parent: Name?, rebased: Rebased) -> Text {
  outcome = if parent is some(beneath) { "moved {name} onto {beneath}" } else { "detached {name}" }
  "{outcome}, copied {clusters(rebased.copied)} and zeroed {rebased.zeroed}\n"
}

fn clusters(count: Int) -> Text { "{count} {if count == 1 { "cluster" } else { "clusters" }}" }
