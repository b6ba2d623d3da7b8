// Each model's own part in the feeds, so that its steps needn't look at any others.

part of hub

// Something that a model does in each of its steps.
type Role = publishes(Size) | reads(Tap)

// Lists each model's roles in the order of the feeds.
fn roles_of(models: [Notify], feeds: [Feed]) -> Map<Notify, List<Role>> {
  claim are_roles_in(feeds, result, feeds.size)

  var roles = Map.of(models, model => (model, List<Role>()))
  for position, feed in feeds {
    invariant are_roles_in(feeds, roles, position)

    roles[feed.publisher].push(:publishes(position))
    for at, key in feed.readers {
      invariant are_roles_in(feeds, roles, position)
      invariant has_role(roles, feed.publisher, :publishes(position))
      invariant every done, other in feed.readers[..at] {
        has_role(roles, other, :reads(Tap { feed: position, reader: done }))
      }

      roles[key].push(:reads(Tap { feed: position, reader: at }))
    }
  }

  roles
}
