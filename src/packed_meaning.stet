// What a packed table means, for claims. This reads every step from the first, and uses no marks.
part of packed

// The size of the varint at `at`, or 0 if there's none, and then its value.
spec fn number_size(bytes: [u8], at: Int) -> Int {
  if 0 <= at <= bytes.size { leb128.end(bytes[at..], 0) } else { 0 }
}

spec fn number_at(bytes: [u8], at: Int) -> Int {
  if 0 <= at <= bytes.size { leb128.first(bytes[at..]) } else { 0 }
}

// A point between two steps: its offset, and the cluster and the slot that come next.
spec data Place { at: Int, cluster: Int, slot: Int }

spec fn origin() -> Place { Place { at: 0, cluster: 0, slot: 0 } }

spec data Step { content: Content?, next: Place }

// It's none at the end, and for a step that's damaged or out of bounds.
spec fn step_at(steps: [u8], clusters: Cluster, place: Place) -> Step? {
  opaque

  claim if result is some(step) {
    0 <= place.at < step.next.at <= steps.size
      and 0 <= place.cluster < step.next.cluster <= clusters
  }

  (length, kind) = (number_at(steps, place.at) / 4, number_at(steps, place.at) % 4)
  (at, cluster) = (place.at + number_size(steps, place.at), place.cluster + length)
  if at == place.at or not (0 <= place.cluster < cluster <= clusters) { return none }
  if kind == gap {
    return Step { content: none, next: Place { at, cluster, slot: place.slot } }
  }

  if kind == zeroed {
    return Step { content: some(:zeroed), next: Place { at, cluster, slot: place.slot } }
  }

  if kind == stored_at and number_size(steps, at) == 0 { return none }
  first_slot = if kind == stored_at { number_at(steps, at) } else { place.slot }
  end = if kind == stored_at { at + number_size(steps, at) } else { at }
  if first_slot < 0 or first_slot + length > 2 * clusters { return none }
  Step {
    content: some(:stored(first_slot - place.cluster)),
    next: Place { at: end, cluster, slot: first_slot + length },
  }
}

// What the steps from `place` on have at a cluster.
spec fn content_from(steps: [u8], clusters: Cluster, place: Place, cluster: Int) -> Content? {
  decreases max(steps.size - place.at, 0)
  claim result is none or 0 <= place.cluster <= cluster < clusters

  step = step_at(steps, clusters, place) else return none
  if cluster < place.cluster { return none }
  if cluster < step.next.cluster { return step.content }
  content_from(steps, clusters, step.next, cluster)
}

// Whether good steps run from one place to another.
spec fn leads_to(steps: [u8], clusters: Cluster, from: Place, to: Place) -> Bool {
  decreases max(steps.size - from.at, 0)
  claim if result and from != to {
    from.at < to.at <= steps.size and from.cluster < to.cluster <= clusters
  }

  from == to
    or (step_at(steps, clusters, from) is some(step) and leads_to(steps, clusters, step.next, to))
}

// Whether good steps run from here to the last byte.
spec fn leads_to_end(steps: [u8], clusters: Cluster, from: Place) -> Bool {
  decreases max(steps.size - from.at, 0)

  step = step_at(steps, clusters, from) else return from.at == steps.size
  leads_to_end(steps, clusters, step.next)
}

spec fn has_parts(bytes: [u8]) -> Bool {
  number_size(bytes, 0) > 0
    and number_size(bytes, 0) + number_at(bytes, 0) * mark_size <= bytes.size
}

spec fn marks_in(bytes: [u8]) -> [u8] {
  if not has_parts(bytes) { return [] }
  bytes[number_size(bytes, 0)..number_size(bytes, 0) + number_at(bytes, 0) * mark_size]
}

spec fn steps_in(bytes: [u8]) -> [u8] {
  if not has_parts(bytes) { return [] }
  bytes[number_size(bytes, 0) + number_at(bytes, 0) * mark_size..]
}

spec fn mark_at(marks: [u8], mark: Int) -> Place {
  if mark < 0 or (mark + 1) * mark_size > marks.size { return origin() }
  Place {
    cluster: marks.load_le64(mark * mark_size),
    slot: marks.load_le64(mark * mark_size + 8),
    at: marks.load_le64(mark * mark_size + 16),
  }
}

// Whether the marks are in order, and each is a place that the steps come to.
spec fn are_marks_of(marks: [u8], steps: [u8], clusters: Cluster) -> Bool {
  every mark in 0..marks.size / mark_size {
    leads_to(steps, clusters, origin(), mark_at(marks, mark))
      and mark_at(marks, mark).slot <= 2 * clusters
      and every earlier in 0..mark {
        mark_at(marks, earlier).cluster < mark_at(marks, mark).cluster
      }
  }
}

// Whether the bytes are a table with no damage. Every table that a Packer makes is.
pub spec fn is_intact(bytes: [u8], clusters: Cluster) -> Bool {
  opaque

  has_parts(bytes)
    and leads_to_end(steps_in(bytes), clusters, origin())
    and are_marks_of(marks_in(bytes), steps_in(bytes), clusters)
}

// What the table has at a cluster. It's always in bounds.
pub spec fn content_at(bytes: [u8], clusters: Cluster, cluster: Int) -> Content? {
  opaque

  claim result is none or 0 <= cluster < clusters

  content_from(steps_in(bytes), clusters, origin(), cluster)
}

// Whether the table is intact, and no two of its clusters share a slot.
pub spec fn is_consistent(bytes: [u8], clusters: Cluster) -> Bool {
  opaque

  claim if result { is_intact(bytes, clusters) }

  is_intact(bytes, clusters) and every a in 0..clusters {
    every b in 0..clusters {
      if a != b and slot_of(content_at(bytes, clusters, a), a) is some(slot) {
        slot_of(content_at(bytes, clusters, b), b) != slot
      }
    }
  }
}

pub spec fn Packed.is_intact(self) -> Bool { is_intact(@bytes, @clusters) }

pub spec fn Packed.content(self, cluster: Int) -> Content? {
  content_at(@bytes, @clusters, cluster)
}

// A reader that starts at a mark finds what one that came from the first step would.
proof fn skip_ahead(steps: [u8], clusters: Cluster, from: Place, to: Place) {
  require leads_to(steps, clusters, from, to)
  decreases max(steps.size - from.at, 0)
  claim leads_to_end(steps, clusters, from) == leads_to_end(steps, clusters, to)
  claim every cluster: Int {
    if cluster >= to.cluster {
      content_from(steps, clusters, from, cluster) == content_from(steps, clusters, to, cluster)
    }
  }

  if from != to and step_at(steps, clusters, from) is some(step) {
    skip_ahead(steps, clusters, step.next, to)
  }
}

// ## Adding bytes at the end changes nothing that came before

proof fn value_stays(bytes: [u8], longer: [u8], size: Int) {
  require bytes.is_prefix_of(longer), 0 <= size <= bytes.size
  claim leb128.value(longer, size) == leb128.value(bytes, size)

  if size > 0 { value_stays(bytes, longer, size - 1) }
}

proof fn number_stays(bytes: [u8], longer: [u8], at: Int) {
  require bytes.is_prefix_of(longer)
  claim if number_size(bytes, at) > 0 {
    number_size(longer, at) == number_size(bytes, at)
      and number_at(longer, at) == number_at(bytes, at)
  }

  if number_size(bytes, at) > 0 {
    value_stays(bytes[at..], longer[at..], number_size(bytes, at))
  }
}

proof fn step_stays(steps: [u8], longer: [u8], clusters: Cluster, place: Place) {
  require steps.is_prefix_of(longer), step_at(steps, clusters, place) is not none
  claim step_at(longer, clusters, place) == step_at(steps, clusters, place)

  number_stays(steps, longer, place.at)
}

proof fn steps_stay(steps: [u8], longer: [u8], clusters: Cluster, from: Place, to: Place) {
  require steps.is_prefix_of(longer), leads_to(steps, clusters, from, to)
  decreases max(steps.size - from.at, 0)
  claim leads_to(longer, clusters, from, to)
  claim every cluster: Int {
    if cluster < to.cluster {
      content_from(longer, clusters, from, cluster) == content_from(steps, clusters, from, cluster)
    }
  }

  if from != to and step_at(steps, clusters, from) is some(step) {
    step_stays(steps, longer, clusters, from)
    steps_stay(steps, longer, clusters, step.next, to)
  }
}

proof fn one_step_more(steps: [u8], clusters: Cluster, from: Place, to: Place, step: Step) {
  require leads_to(steps, clusters, from, to), step_at(steps, clusters, to) == step
  decreases max(steps.size - from.at, 0)
  claim leads_to(steps, clusters, from, step.next)

  if from != to and step_at(steps, clusters, from) is some(first) {
    one_step_more(steps, clusters, first.next, to, step)
  }
}

// What one more step does to steps that run from the origin to `end`.
proof fn step_added(steps: [u8], longer: [u8], clusters: Cluster, end: Place, step: Step) {
  require steps.is_prefix_of(longer), leads_to(steps, clusters, origin(), end), end.at == steps.size
  require step_at(longer, clusters, end) == step, step.next.at == longer.size
  claim leads_to(longer, clusters, origin(), step.next)
  claim every cluster: Int {
    content_from(longer, clusters, origin(), cluster)
      == if end.cluster <= cluster < step.next.cluster {
        step.content
      } else {
        content_from(steps, clusters, origin(), cluster)
      }
  }

  steps_stay(steps, longer, clusters, origin(), end)
  one_step_more(longer, clusters, origin(), end, step)
  skip_ahead(steps, clusters, origin(), end)
  skip_ahead(longer, clusters, origin(), end)
}
