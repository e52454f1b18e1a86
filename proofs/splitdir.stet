// The words and lemmas for the claims of a cluster's private functions.
part of splitdir

spec fn Cluster.has_answered(
  self,
  was: Cluster,
  directory: DirectoryId,
  name: Name,
  action: Action,
  reply: Reply,
) -> Bool {
  @nodes.follows(was.nodes)
    and @is_paused == was.is_paused
    and has_applied(was.nodes.spread(directory), @nodes.spread(directory), name, action, reply)
    and (if reply is :previous(value) {
      value == was.nodes.spread(directory).value_of(name)
    } else {
      true
    })
    and (reply is not :frozen or action.is_change())
    and every other: DirectoryId {
      other == directory or has_same_names(was.nodes.spread(other), @nodes.spread(other))
    }
}

proof fn an_answer_sets_one_name(
  was: Cluster,
  now: Cluster,
  directory: DirectoryId,
  name: [u8],
  action: Action,
  reply: Reply,
) {
  require now.has_answered(
    was,
    directory,
    Name { hash: was.nodes.layout.hash(directory, name), bytes: name },
    action,
    reply,
  )

  spec previous = was.value_of(directory, name)
  claim now.has_set(
    was,
    directory,
    name,
    if reply is :previous(_) { action.applied_to(previous) } else { previous },
  )
}
