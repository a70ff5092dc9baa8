// Describes what happened in a tick, with a line for each event.
import ./cluster { Event, Step }
import ./coordinator { Decision }
import ./layout { Layout }
import ./messages { Transfer }
import ./scenario { Action }

pub fn lines(layout: Layout, step: Step) -> Text {
  tick = "{step.at}".pad_start(5)
  step.events.map(event => "{tick}  {describe(layout, event)}\n").join("")
}

fn action_words(action: Action) -> Text {
  match action {
    :power_off => "loses power"
    :power_on => "gets power"
    :disconnect => "is disconnected"
    :reconnect => "is reconnected"
    :wipe => "loses its data"
    :retire => "starts to retire"
    :resize(capacity) => "is resized to {capacity}"
  }
}

fn describe(layout: Layout, event: Event) -> Text {
  nodes = layout.nodes
  match event {
    :incident(action, node) => "{nodes[node].name} {action_words(action)}"
    :not_resized(capacity, node) => "{nodes[node].name} can't be resized to {capacity}"
    :stored(block, node) => "{nodes[node].name} finishes a copy of {layout.blocks[block].name}"
    :deleted(block, node) => "{nodes[node].name} deletes its copy of {layout.blocks[block].name}"
    :declared_missing(node) => "coordinator: {nodes[node].name} is missing"
    :heard_again(node) => "coordinator: {nodes[node].name} is back"
    :decided(decision) => "coordinator: {describe_decision(layout, decision)}"
  }
}

fn describe_decision(layout: Layout, decision: Decision) -> Text {
  match decision {
    :started(transfer, known_copies) => {
      "copy {route(layout, transfer)} ({known_copies.with_noun("known copy", "known copies")})"
    }
    :finished(transfer) => "done copying {route(layout, transfer)}"
    :canceled(transfer) => "stop copying {route(layout, transfer)}"
    :trimmed(deletion) => {
      "trim {layout.blocks[deletion.block].name} from {layout.nodes[deletion.node].name}"
    }
  }
}

fn route(layout: Layout, transfer: Transfer) -> Text {
  (source, target) = (layout.nodes[transfer.source].name, layout.nodes[transfer.target].name)
  "{layout.blocks[transfer.block].name} from {source} to {target}"
}
