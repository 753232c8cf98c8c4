// What follows from the checks on a course's tables.
part of course

pub proof fn floors_rise(strata: Strata, low: Int, high: Int) {
  require strata.is_stacked(), 0 <= low < high < entries
  decreases high - low
  claim strata.tops[low] <= strata.floors[high]

  if low + 1 < high { floors_rise(strata, low, high - 1) }
}

pub proof fn finds_layer(course: Course, layer: Int, z: F32) {
  require 0 <= layer < entries, course.layers.floors[layer] <= z < course.layers.tops[layer]
  claim last_below(course.layers.floors, z) == layer

  prove every i in 0..entries { (z >= course.layers.floors[i]) == (i <= layer) } by {
    if i < layer { floors_rise(course.layers, i, layer) }
  }
}

proof fn segments_rise(low: F32, high: F32) {
  require low <= high
  claim segment_at(low) <= segment_at(high)
}

proof fn just_below(z: F32, top: F32) {
  require 0.0 < z < top <= 50_000.0
  claim z <= top.nextafter(0.0)
}

pub proof fn finds_segment(course: Course, segment: Int, z: F32) {
  spec segments = course.segments

  require 0 <= segment < entries, segments.floors[segment] <= z < segments.tops[segment], z > 0.0

  claim segment_at(z) == segment

  prove segments.is_stacked() and segments.is_segment(segment, course.falls)
  segments_rise(segments.floors[segment], z)
  if segment < entries - 1 {
    prove segments.is_segment(segment + 1, course.falls)
    just_below(z, segments.tops[segment])
    segments_rise(z, segments.tops[segment].nextafter(0.0))
  }
}

proof fn falls_faster(base: F32, slope: F32, low: F32, z: F32, high: F32) {
  require 0.0 <= low <= z <= high <= 44_000.0, base.abs() <= 1e6, -10.0 <= slope <= 0.0
  claim base + slope * high <= base + slope * z <= base + slope * low
}

proof fn slower_sinks_less(sink: F32, fast: F32, slow: F32) {
  require is_sink_for(sink, fast), fast <= slow <= 0.0
  claim is_sink_for(sink, slow)
}

pub proof fn fall_is_allowed_for(course: Course, strata: Strata, pair: Int, segment: Int, z: F32) {
  spec (segments, falls) = (course.segments, course.falls)

  require identical(strata, course.layers) or identical(strata, segments)
  require 0 <= pair < entries - 1, 0 <= segment < entries
  require segments.floors[segment] <= z < segments.tops[segment],
    0.0 < z <= F32(ceiling),
    z < strata.tops[pair + 1]

  claim falls.up(segment, z) <= 0.0, is_sink_for(strata.sinks[pair], falls.up(segment, z))

  prove segments.is_stacked()
    and segments.is_segment(segment, falls)
    and strata.sinks_enough(segments, falls)
  top = min(segments.tops[segment], min(strata.tops[pair + 1], F32(ceiling)))
  prove z <= top <= F32(ceiling)
  prove segments.floors[segment] >= 0.0
  prove is_sink_for(strata.sinks[pair], falls.up(segment, top))
  falls_faster(falls.base[segment], falls.slope[segment], segments.floors[segment], z, top)
  slower_sinks_less(strata.sinks[pair], falls.up(segment, top), falls.up(segment, z))
}

pub proof fn winds_are_within_stride(course: Course, z: F32) {
  claim is_within_stride(course.east(z), course.stride),
    is_within_stride(course.north(z), course.stride)
  claim 0.0 < course.edge <= 12e6, 1897.0 <= course.stride <= 20_000.0
}
