part of schedule

// Moving some packages to the back keeps the queue in order, if none of the rest waits for them.
proof fn split_keeps_order(progress: Progress, queue: [Id], moved: Set<Id>) {
  require is_in_order(progress, queue)
  require every id in queue {
    every other in moved {
      if progress.waits_for(id, other) { moved.has(id) }
    }
  }

  claim is_in_order(
    progress,
    queue.filter(id => moved.has(id)) + queue.filter(id => not moved.has(id)),
  )
}
