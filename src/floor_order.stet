// The order of work for an installer who cuts each piece on reaching it. An offcut doesn't exist
// until the piece that leaves it is cut, so some pieces have to be cut before they're reached.

pub table Action | cuts: Bool | lays: Bool {
  cut_and_lay    | true       | true
  cut_early      | true       | false
  lay            | false      | true
}

pub data Task { piece: Int, action: Action }

// `sources` gives, for each piece, the piece whose offcut it uses, or none for a new tile.
pub fn schedule(sources: [Int?]) -> List<Task> {
  var tasks = List<Task>(), is_cut = List.filled(sources.size, false)
  for reached in 0..sources.size {
    if is_cut[reached] { tasks.push(Task { piece: reached, action: :lay }) }

    // Each of these waits for the offcut of the one after it.
    var waiting: List<Int> = [reached]
    while not is_cut[reached] {
      piece = waiting[waiting.size - 1]
      if is_cut[piece] {
        _ = waiting.pop()
      } else if sources[piece] is some(source) and not is_cut[source] {
        waiting.push(source)
      } else {
        tasks.push(Task { piece, action: if piece == reached { :cut_and_lay } else { :cut_early } })
        is_cut[piece] = true
      }
    }
  }

  tasks
}
