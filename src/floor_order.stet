// The order of work for an installer who cuts each piece on reaching it. An offcut doesn't exist
// until the piece that leaves it is cut, so some pieces have to be cut before they're reached.

pub table Action | cuts: Bool | lays: Bool {
  cut_and_lay    | true       | true
  cut_early      | true       | false
  lay            | false      | true
}

pub data Task { piece: Int, action: Action }

spec fn laid(tasks: [Task]) -> [Int] {
  tasks.filter(task => task.action.lays).map(task => task.piece)
}

spec fn times_cut(tasks: [Task], piece: Int) -> Int {
  tasks.count(task => task.action.cuts and task.piece == piece)
}

spec fn can_follow(done: [Task], task: Task, sources: [Int?]) -> Bool {
  if not task.action.cuts { return times_cut(done, task.piece) > 0 }
  stock = sources.get(task.piece) else return false
  if stock is some(source) { times_cut(done, source) > 0 } else { true }
}

spec fn are_in_order(sources: [Int?]) -> Bool {
  every piece, stock in sources {
    if stock is some(source) { source < piece }
  }
}

// `sources` gives, for each piece, the piece whose offcut it uses, or none for a new tile.
pub fn schedule(sources: [Int?]) -> List<Task> {
  // The pieces are laid in the order of their numbers, and each is cut once.
  claim laid(result) == range_list(0, sources.size)
  claim every piece in 0..sources.size { times_cut(result, piece) == 1 }

  // No piece is cut before its offcut exists, or laid before it's cut.
  claim every at, task in result { can_follow(result[..at], task, sources) }

  // If no piece needs the offcut of a later one, each is cut just as it's reached.
  claim if are_in_order(sources) {
    every task in result { task.action is :cut_and_lay }
  }

  var tasks = List<Task>(), is_cut = List.filled(sources.size, false)
  for reached in 0..sources.size {
    invariant laid(tasks) == range_list(0, reached)
    invariant is_cut.size == sources.size
    invariant every other in 0..sources.size {
      times_cut(tasks, other) == if is_cut[other] { 1 } else { 0 }
    }

    invariant every other in 0..reached { is_cut[other] }
    invariant every at, task in tasks { can_follow(tasks[..at], task, sources) }
    invariant if are_in_order(sources) {
      every task in tasks { task.action is :cut_and_lay }
    }

    invariant if are_in_order(sources) {
      every other in reached..sources.size { not is_cut[other] }
    }

    if is_cut[reached] { tasks.push(Task { piece: reached, action: :lay }) }

    // Each of these waits for the offcut of the one after it.
    var waiting: List<Int> = [reached]
    while not is_cut[reached] {
      invariant laid(tasks) == range_list(0, if is_cut[reached] { reached + 1 } else { reached })
      invariant is_cut.size == sources.size
      invariant every other in 0..sources.size {
        times_cut(tasks, other) == if is_cut[other] { 1 } else { 0 }
      }

      invariant every other in 0..reached { is_cut[other] }
      invariant every at, task in tasks { can_follow(tasks[..at], task, sources) }
      invariant if are_in_order(sources) {
        every task in tasks { task.action is :cut_and_lay }
      }

      invariant if are_in_order(sources) {
        waiting == [reached] and every other in reached + 1..sources.size { not is_cut[other] }
      }

      piece = waiting[waiting.size - 1]
      if is_cut[piece] {
        _ = waiting.pop()
      } else if sources[piece] is some(source) and not is_cut[source] {
        waiting.push(source)
      } else {
        tasks.push(Task { piece, action: if piece == reached { :cut_and_lay } else { :cut_early } })
        is_cut[piece] = true
      }
    }
  }

  tasks
}
