// Two people at once.
import tasks
import server/scenarios { Call, Reply }

// Sends two calls without waiting for either. `first` gets a head start, but may not win.
pub fn send_together(racing: [Call], first: Int) -> List<Reply> {
  var replies = tasks.map_index(2, i => racing[(first + i) % 2].send())
  if first == 1 { replies.reverse() }
  replies
}
