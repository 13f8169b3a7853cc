// The chain of moves that explains a hold, from the suspect hive down to the held one.
import ../../src/holds { ShownChain }
import ./days
import ./parts { HiveLink }

pub view Chain(chain: ShownChain) {
  <ol class="chain">
    <li>
      <HiveLink hive={chain.suspicion.hive}/>
      " is suspect from {days.text(chain.suspicion.since)} "
      <small><a href="/traces/{chain.suspicion.id}">{chain.suspicion.reason}</a></small>
    </li>
    for move in chain.moves {
      <li>
        <HiveLink hive={move.to}/>
        " got {move.frames.with_noun("frame", "frames")} from {move.from.tag} on {days.text(move.day)} "
        <small>"Recorded by {move.by}"</small>
      </li>
    }
  </ol>
}
