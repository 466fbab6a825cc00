// The terms that the kernel's claims are stated in. None of this runs.
part of kernel

spec fn is_built_from(cluster: Cluster, policy: Policy, lookup: Table) -> Bool {
  lookup.headroom == policy.headroom
    and lookup.cluster.idle_power == cluster.idle_power
    and lookup.cluster.levels == policy.allowed_levels(cluster)
}
