// Why each kind of group is a conflict with no build to spare. None of this is compiled.
part of conflicts

proof fn conflict_has_four(product: Product, measured: [Build], group: [Build]) {
  require not has_remeasured_set(measured), every build in group { measured.has(build) }
  require every build in measured { build.flags.is_within(product.component_count) }
  require nothing_fits(product, group)
  claim group.size >= 4

  if group.size < 4 { squares.few_builds_fit(product, group) }
}
