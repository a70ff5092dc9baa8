// Writes the results of a run for a person to read.
import unicode
import ./cluster { Cluster }
import ./layout { Layout }
import ./timeline { Condition, Period, Reading, Timeline }
import ./usage { Usage, blocks_with_no_room }

const max_columns = 60
const columns_per_label = 10
const max_names = 10
const legend = ". safe   1-9 or + endangered, with that many copies   0 unreachable   X lost"

pub fn results(cluster: Cluster, timeline: Timeline, usage: Usage) -> Text {
  layout = cluster.scenario.layout
  periods = timeline.periods()
  ending = summary(cluster, timeline) + no_room_line(cluster) + usage_table(layout, usage)
  if periods.is_empty() { return "No block was ever endangered.\n\n{ending}" }

  [chart(layout, timeline, periods), period_table(layout, periods), ending].join("\n")
}

// Has a row for each block that was ever unsafe. A column shows the worst of its ticks, so even the
// shortest danger is seen.
fn chart(layout: Layout, timeline: Timeline, periods: [Period]) -> Text {
  width = timeline.ticks.ceil_div(max_columns)
  var axis = ""
  for from in 0..timeline.ticks by width * columns_per_label {
    axis.add("{from}".pad_end(columns_per_label))
  }

  var rows: List<List<Text>> = [["tick", axis.trim_end()]]
  for block in Set.of(periods.map(period => period.block)) {
    var marks = ""
    for from in 0..timeline.ticks by width {
      marks.add(mark(timeline.worst(block, from, min(from + width, timeline.ticks))))
    }

    rows.push([layout.blocks[block].name, marks])
  }

  title = "Timeline, with {width.with_noun("tick", "ticks")} to a column"
  "{title}\n{unicode.format_table(rows, [])}{legend}\n"
}

fn mark(reading: Reading) -> Text {
  match reading.condition {
    :safe => "."
    :endangered => if reading.copies <= 9 { "{reading.copies}" } else { "+" }
    :unreachable => "0"
    :lost => "X"
  }
}

expect mark(Reading { condition: :endangered, copies: 9, racks: 1 }) == "9"
expect mark(Reading { condition: :endangered, copies: 10, racks: 1 }) == "+"

fn period_table(layout: Layout, periods: [Period]) -> Text {
  var rows: List<List<Text>> = [
    ["block", "from", "safe at", "ticks", "fewest copies", "fewest racks", "worst"],
  ]

  for period in periods {
    block = layout.blocks[period.block]
    rows.push([
      block.name,
      "{period.from}",
      if period.safe_at is some(tick) { "{tick}" } else { "-" },
      "{period.ticks}",
      "{period.worst.copies} of {block.need.copies}",
      "{period.worst.racks} of {block.need.racks}",
      period.worst.condition.name,
    ])
  }

  unicode.format_table(rows, [:left, :right, :right, :right, :right, :right])
}

fn summary(cluster: Cluster, timeline: Timeline) -> Text {
  layout = cluster.scenario.layout
  endings = List.filled_by(layout.blocks.size, block => timeline.at_end(block))
  counts =
    Condition.all.map(condition => "{endings.count(each => each == condition)} {condition.name}")
  var text = "Blocks after {timeline.ticks.with_noun("tick", "ticks")}: {counts.join(", ")}.\n"
  for node, peer in cluster.coordinator.peers {
    if not peer.is_retiring { continue }
    held = cluster.machines[node].node.blocks.size
    state = if held == 0 { "is empty" } else { "still holds {held.with_noun("copy", "copies")}" }
    text.add("Retiring node {layout.nodes[node].name} {state}.\n")
  }

  text
}

fn no_room_line(cluster: Cluster) -> Text {
  blocks = blocks_with_no_room(cluster)
  if blocks.is_empty() { return "" }
  var names = blocks.first_items(max_names).map(block => cluster.scenario.layout.blocks[block].name)
  if blocks.size > max_names { names.push("...") }
  "Blocks with no room: {blocks.size} ({names.join(", ")}).\n"
}

fn usage_table(layout: Layout, usage: Usage) -> Text {
  if usage.disks.is_empty() { return "" }
  var rows: List<List<Text>> = [["node", "capacity", "at start", "peak", "at end"]]
  for node, disk in usage.disks {
    name = layout.nodes[node].name
    rows.push([name, "{disk.capacity}", "{disk.at_start}", "{disk.peak}", "{disk.at_end}"])
  }

  "\n{unicode.format_table(rows, [:left, :right, :right, :right, :right])}"
}
