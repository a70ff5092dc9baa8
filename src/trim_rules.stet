// Why the coordinator can trim from reports alone, however late, repeated or out of order they are.
import ./cluster { Machine }
import ./network { Message, Network }
import ./peer { Peer }

pub spec fn round_named(message: Message) -> Int {
  match message {
    :report(report) => report.obeyed
    :orders(_, orders) => orders.round
    :request(_) | :reply(_) => 0
  }
}

// Nothing names this round or a later one yet, so a report that does is still to be written.
pub spec fn is_unheard_of(
  round: Int,
  machines: [Machine],
  peers: [Peer],
  network: Network,
) -> Bool {
  (every machine in machines { machine.node.obeyed < round })
    and (every peer in peers { peer.obeyed < round })
    and every sent in network.in_flight.items() { round_named(sent.message) < round }
}
