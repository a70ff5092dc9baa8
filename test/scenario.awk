# The scripts here build their scenarios with these functions, and end with print_scenario().
# Racks are numbered from 0, and named r0, r1 and so on. Names that end in _ are private.

function set(field, value) { settings_ = settings_ ", " quote_(field) ": " value }

function fix_delay(ticks) {
  set("network", "{\"min_delay\": " ticks ", \"max_delay\": " ticks "}")
}

function add_node(rack, name) { append_("rack " rack, quote_(name)) }

# Deals the nodes n0, n1 and so on out to the racks in turn.
function deal_nodes(nodes, racks,    node) {
  for (node = 0; node < nodes; node++) add_node(node % racks, "n" node)
}

function set_capacity(node, chunks) { append_("capacities", quote_(node) ": " chunks) }

# Blocks are named b0, b1 and so on. A number that's left off is left to the program's default.
function add_block(size, copies, racks,    fields) {
  fields = optional_("size", size) optional_("copies", copies) optional_("racks", racks)
  append_("blocks", "\"name\": " quote_("b" (count_["blocks"] + 0)) fields)
}

# Puts the block that was added last on this node.
function add_copy(node) { append_("block " (count_["blocks"] - 1), quote_(node)) }

# `kind` is "node" or "rack". Only a resize has a capacity.
function add_event(at, action, kind, name, capacity) {
  append_("events", "{\"at\": " at ", \"action\": " quote_(action) ", " \
    quote_(kind) ": " quote_(name) optional_("capacity", capacity) "}")
}

function print_scenario(    at) {
  printf "{\"racks\": ["
  for (at = 0; ("rack " at) in count_; at++) {
    printf "%s{\"name\": \"r%d\", ", (at ? ", " : ""), at
    print_items_("\"nodes\": [", "rack " at, "]}")
  }

  printf "], \"blocks\": ["
  for (at = 0; at < count_["blocks"]; at++) {
    printf "%s{%s, ", (at ? ", " : ""), items_["blocks", at]
    print_items_("\"on\": [", "block " at, "]}")
  }

  print_items_("], \"events\": [", "events", "]")
  print_items_(", \"capacities\": {", "capacities", "}")
  print settings_ "}"
}

# A list is kept as separate items, since adding to a long string would copy it each time.
function append_(list, item) { items_[list, count_[list]++] = item }

function print_items_(before, list, after,    at) {
  printf "%s", before
  for (at = 0; at < count_[list]; at++) printf "%s%s", (at ? ", " : ""), items_[list, at]
  printf "%s", after
}

function quote_(text) { return "\"" text "\"" }

function optional_(field, number) { return number ? ", " quote_(field) ": " number : "" }
