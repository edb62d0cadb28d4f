part of ties

// The first group has the largest weight, and the last has the cutoff.
pub proof fn ends_of_groups(groups: [Group], ascending: [F64], wanted: Int, tolerance: F64) {
  require every weight in ascending { 0.0 < weight <= 1.0 }
  require ascending.sorted((a, b) => a < b)
  require 0.0 <= tolerance <= 1.0
  require groups.size > 0, are_groups_of(groups, ascending, tolerance), 0 <= wanted < ascending.size
  require groups[..groups.size - 1].sum(group => group.size())
    <= wanted
    < groups.sum(group => group.size())

  spec n = ascending.size
  spec size = groups[..groups.size - 1].sum(group => group.size())
  spec cutoff = ascending[n - wanted - 1]
  claim size >= 0 and (size == 0) == (groups.size == 1)
  claim if groups.size == 2 { size == groups[0].size() }
  claim every i in 0..n {
    if i < n - size { is_tied(cutoff, ascending[i], tolerance) }
  }

  claim every i in 0..n {
    is_tied(ascending[i], ascending[n - 1], tolerance) == (i >= n - groups[0].size())
  }

  claim if groups.size == 1 { groups[0].size() > wanted } else { groups[0].size() <= size }

  last = groups.size - 1
  prove groups.sum(group => group.size()) == size + groups[last].size()
  prove groups[last].largest() == ascending[n - size - 1]
  prove is_tied(cutoff, groups[last].largest(), tolerance)
  prove groups[..0].sum(group => group.size()) == 0
  prove groups[0].largest() == ascending[n - 1]
}
