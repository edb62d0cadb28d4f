part of smoothing

// The first level has the largest weight, and the last has the cutoff.
proof fn ends_of_levels(levels: [Level], ascending: [F64], wanted: Int, tolerance: F64) {
  require every weight in ascending { 0.0 < weight <= 1.0 }
  require ascending.sorted((a, b) => a < b)
  require 0.0 <= tolerance <= 1.0
  require levels.size > 0, are_levels_of(levels, ascending, tolerance), 0 <= wanted < ascending.size
  require levels[..levels.size - 1].sum(level => level.count)
    <= wanted
    < levels.sum(level => level.count)

  spec n = ascending.size
  spec size = levels[..levels.size - 1].sum(level => level.count)
  spec cutoff = ascending[n - wanted - 1]
  claim size >= 0 and (size == 0) == (levels.size == 1)
  claim if levels.size == 2 { size == levels[0].count }
  claim every i in 0..n {
    if i < n - size { is_tied(cutoff, ascending[i], tolerance) }
  }

  claim every i in 0..n {
    is_tied(ascending[i], ascending[n - 1], tolerance) == (i >= n - levels[0].count)
  }

  claim if levels.size == 1 { levels[0].count > wanted } else { levels[0].count <= size }

  last = levels.size - 1
  prove every level in levels { level.count >= 1 }
  prove levels.sum(level => level.count) == size + levels[last].count
  prove levels[last].weight == ascending[n - size - 1]
  prove is_tied(ascending[n - size - levels[last].count], levels[last].weight, tolerance)
  prove is_tied(cutoff, levels[last].weight, tolerance)
  prove levels[..0].sum(level => level.count) == 0
  prove levels[0].weight == ascending[n - 1]
}
