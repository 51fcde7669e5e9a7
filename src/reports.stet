// The tables that commands print.
import unicode
import ./catalog { Catalog }

// A row for each disk, with how many clusters the layer itself stores and has zeroed.
pub fn listing(family: Catalog) -> Text {
  var rows: List<List<Text>> = [["DISK", "PARENT", "STORED", "ZEROED"]]
  for name in family.tree_order() {
    layer = family.layer(name)
    var stored = 0, zeroed = 0
    for extent in layer.own.extents {
      match extent.source.content {
        :stored(_) => stored += extent.end - extent.start
        :zeroed => zeroed += extent.end - extent.start
      }
    }

    rows.push([name, layer.parent else "-", "{stored}", "{zeroed}"])
  }

  geometry = family.geometry
  "disks of {geometry.disk_size} bytes, in clusters of {geometry.cluster_size}\n"
    + unicode.format_table(rows, [:left, :left, :right, :right])
}
