// Why `all_below` can climb a reporting line one manager at a time.
part of org

proof fn one_step_up(org: Org, id: Id, senior: Id) {
  require org.has(id)

  claim org.is_below(id, senior)
    == (org.person(id).manager is some(manager)
      and (manager == senior or org.is_below(manager, senior)))

  if org.person(id).manager is some(manager) {
    (long, short) = (org.managers_of(id), org.managers_of(manager))
    prove every at in 0..=max(long.size, short.size) { long.get(at + 1) == short.get(at) }
  }
}
