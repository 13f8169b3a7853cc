// The chain of moves that explains a hold, from the suspect hive down to the held one.
import ../../src/holds { ShownChain }
import ./days
import ./parts { HiveLink }

// `left_out` is how many moves are missing after the first two.
pub view Chain(chain: ShownChain, left_out: Int = 0) {
  <ol class="chain">
    <li>
      <HiveLink hive={chain.suspicion.hive}/>
      " is suspect from {days.text(chain.suspicion.since)} "
      <small><a href="/traces/{chain.suspicion.id}">{chain.suspicion.reason}</a></small>
    </li>
    for i, move in chain.moves {
      if i == 2 and left_out > 0 and chain.moves.last() is some(last) {
        <li class="gap">
          <a href="/hives/{last.to.id}">"{left_out.with_commas()} moves lie between"</a>
        </li>
      }
      <li>
        <HiveLink hive={move.to}/>
        " got {move.frames.with_noun("frame", "frames")} from {move.from.tag} on {days.text(move.day)} "
        <small>"Recorded by {move.by}"</small>
      </li>
    }
  </ol>
}
