// Why applying the rules to each face's fragments gives the surface of the result, why a round
// prism's ends are level, and why doubling a row leaves each face on one of its copies.

part of solids

// Whether the survivors cover each spot as often as their sources did if the rules keep it, and
// otherwise not at all.
spec fn follows_the_rules<Tag: Owned + Copy>(
  sources: [Patch<Tag>],
  survivors: [Patch<Tag>],
  operation: Operation,
  operand: Operand,
  other: Shape,
) -> Bool {
  every spot: Spot {
    follows_the_rules_at(
      polygons_of(sources),
      polygons_of(survivors),
      operation,
      operand,
      other,
      spot,
    )
  }
}

spec fn follows_the_rules_at(
  sources: [Frozen<Polygon>],
  survivors: [Frozen<Polygon>],
  operation: Operation,
  operand: Operand,
  other: Shape,
  spot: Spot,
) -> Bool {
  contact = other.contact(spot) else return true
  times = clip.count_at(sources, spot)
  facing = if rules.flips(operation, operand) { spot.reversed() } else { spot }
  if clip.covers(sources, spot, times) {
    clip.covers(survivors, facing, if rules.keeps(operation, operand, contact) { times } else { 0 })
  }
}

spec fn are_made_from<Tag: Owned + Copy>(
  made: [Patch<Tag>],
  fragments: [Frozen<Polygon>],
  source: Patch<Tag>,
  is_reversed: Bool,
) -> Bool {
  made.size == fragments.size and every i, patch in made {
    identical(patch.tag, source.tag)
      and if is_reversed {
        patch.polygon.is_flip_of(fragments[i].value)
      } else {
        identical(patch.polygon, fragments[i])
      }
  }
}

proof fn one_more_face<Tag: Owned + Copy>(
  solid: Solid<Tag>,
  i: Int,
  kept: [Frozen<Polygon>],
  before: [Patch<Tag>],
  survivors: [Patch<Tag>],
  operation: Operation,
  operand: Operand,
  other: Shape,
) {
  require 0 <= i < solid.patches.size, before.size <= survivors.size

  (source, made) = (solid.patches[i], survivors[before.size..])
  is_reversed = rules.flips(operation, operand)

  require identical(survivors[..before.size], before),
    are_made_from(made, kept, source, is_reversed)
  require clip.are_parts_of(kept, source.polygon.value)
  require every spot: Spot {
    if source.polygon.surrounds(spot) and other.contact(spot) is some(contact) {
      clip.covers(kept, spot, times: Int(rules.keeps(operation, operand, contact)))
    }
  }

  require follows_the_rules(solid.patches[..i], before, operation, operand, other)
  require every survivor in before { solid.is_source_of(survivor, is_reversed) }

  claim follows_the_rules(solid.patches[..i + 1], survivors, operation, operand, other)
  claim every survivor in survivors { solid.is_source_of(survivor, is_reversed) }

  prove every survivor in made { solid.is_source_of(survivor, is_reversed) }
  (done, earlier, added) = (polygons_of(solid.patches[..i]), polygons_of(before), polygons_of(made))
  prove every spot: Spot {
    follows_the_rules_at(done + [source.polygon], earlier + added, operation, operand, other, spot)
  } by {
    clip.covers_add_up(done, [source.polygon], spot)
    clip.covers_add_up(earlier, added, if is_reversed { spot.reversed() } else { spot })
    clip.parts_cover_no_more(kept, source.polygon, spot)
    if is_reversed { clip.flips_cover_alike(added, kept, spot) }
  }
}

proof fn survivors_bound_the_result<Tag: Owned + Copy>(
  firsts: [Patch<Tag>],
  seconds: [Patch<Tag>],
  operation: Operation,
  first: Solid<Tag>,
  second: Solid<Tag>,
) {
  require follows_the_rules(first.patches, firsts, operation, :first, second.shape())
  require follows_the_rules(second.patches, seconds, operation, :second, first.shape())
  require every patch in firsts { first.is_source_of(patch, false) }
  claim bounds_the_result(firsts + seconds, operation, first, second)

  (a, b) = (polygons_of(firsts), polygons_of(seconds))
  prove every spot: Spot {
    if first.filling(spot) is some(own) and second.filling(spot) is some(other) {
      has_faces_for(firsts + seconds, spot, own.combined(operation, other))
        and (if own.has_face_up() { has_tags_of(firsts + seconds, first, spot) })
    }
  } by {
    prove follows_the_rules_at(
      polygons_of(first.patches),
      a,
      operation,
      :first,
      second.shape(),
      spot.reversed(),
    )
    prove follows_the_rules_at(
      polygons_of(second.patches),
      b,
      operation,
      :second,
      first.shape(),
      spot.reversed(),
    )
    clip.covers_add_up(a, b, spot)
    if first.filling(spot) is some(own) and own.has_face_up() {
      prove clip.count_at(b, spot) == 0
      prove every j, patch in seconds { not patch.polygon.meets(spot) }

      prove has_tags_of(firsts, first, spot) by { sources_are_at(firsts, first, spot) }
    }
  }
}

proof fn sources_are_at<Tag: Owned + Copy>(patches: [Patch<Tag>], solid: Solid<Tag>, spot: Spot) {
  require every patch in patches { solid.is_source_of(patch, false) }
  claim has_tags_of(patches, solid, spot)

  prove every patch in patches {
    every source in solid.patches {
      if patch.polygon.is_within(source.polygon.value) and patch.polygon.holds(spot.place) {
        source.polygon.holds(spot.place)
      }
    }
  }
}

proof fn ends_are_level(
  base: Polygon,
  top: Polygon,
  lower: [Vector],
  upper: [Vector],
  weight: Int,
  from: Triple,
  to: Triple,
  axis: Triple,
) {
  require base.is_made_from(grid.values(lower.reversed()), weight),
    top.is_made_from(grid.values(upper), weight)
  require space.is_level_outline(grid.values(lower), from.scale(weight), axis)
  require space.is_level_outline(grid.values(upper), to.scale(weight), axis)
  claim base.is_end(from, axis.neg()), top.is_end(to, axis)

  space.reversed_outline_is_level(
    grid.values(lower),
    grid.values(lower.reversed()),
    from.scale(weight),
    axis,
  )
  polygon.level_outline_makes_an_end(base, grid.values(lower.reversed()), weight, from, axis.neg())

  // The top runs the right way as it is.
  polygon.level_outline_makes_an_end(top, grid.values(upper), weight, to, axis)
}

proof fn is_its_own_copy<Tag: Owned + Copy>(solid: Solid<Tag>, stride: Triple) {
  claim solid.is_copied_from(solid, stride, 1)

  prove every patch in solid.patches { solid.has_copy_with(patch, stride, 1) } by {
    polygon.lies_on_itself(patch.polygon.value)
  }
}

// `far` is the row `unmoved`, put where the row `near` ends.
proof fn rows_join<Tag: Owned + Copy>(
  joined: Solid<Tag>,
  near: Solid<Tag>,
  far: Solid<Tag>,
  unmoved: Solid<Tag>,
  source: Solid<Tag>,
  stride: Triple,
  near_count: Int,
  far_count: Int,
) {
  count = near_count + far_count

  require near_count >= 0, near.is_copied_from(source, stride, near_count)
  require far_count >= 0, unmoved.is_copied_from(source, stride, far_count)
  require far.is_shift_of(unmoved, stride.scale(near_count))
  require is_traced_to(joined.patches, near, far, is_reversed: false)

  claim joined.is_copied_from(source, stride, count)

  prove every placing: Placing {
    if far.is_image_of(unmoved, placing) and placing.is_move_by(stride.scale(near_count)) {
      far.is_copied_from(source, stride, count)
    }
  } by {
    prove every j, patch in far.patches { source.has_copy_with(patch, stride, count) } by {
      moved_face_is_in_a_later_copy(
        patch,
        unmoved.patches[j],
        source,
        placing,
        stride,
        near_count,
        far_count,
      )
    }
  }

  prove every patch in joined.patches { source.has_copy_with(patch, stride, count) } by {
    row = if near.is_source_of(patch, false) { near } else { far }
    fragment_stays_in_its_copy(patch, row, source, stride, count)
  }
}

proof fn moved_face_is_in_a_later_copy<Tag: Owned + Copy>(
  image: Patch<Tag>,
  patch: Patch<Tag>,
  source: Solid<Tag>,
  placing: Placing,
  stride: Triple,
  times: Int,
  count: Int,
) {
  require identical(image.tag, patch.tag), image.polygon.is_image_of(patch.polygon.value, placing)
  require placing.is_move_by(stride.scale(times)), times >= 0
  require source.has_copy_with(patch, stride, count)
  claim source.has_copy_with(image, stride, times + count)

  prove every i in 0..count {
    if source.has_original_of(patch, stride, i) {
      source.has_copy_with(image, stride, times + count)
    }
  } by {
    strides_add_up(image, patch, source, placing, stride, i, times)
  }
}

proof fn strides_add_up<Tag: Owned + Copy>(
  image: Patch<Tag>,
  patch: Patch<Tag>,
  source: Solid<Tag>,
  placing: Placing,
  stride: Triple,
  first: Int,
  second: Int,
) {
  require identical(image.tag, patch.tag), image.polygon.is_image_of(patch.polygon.value, placing)
  require source.has_original_of(patch, stride, first), placing.is_move_by(stride.scale(second))
  claim source.has_original_of(image, stride, first + second)

  prove every original in source.patches {
    if patch.polygon.lies_on(original.polygon.value, stride.scale(first)) {
      image.polygon.lies_on(original.polygon.value, stride.scale(first + second))
    }
  } by {
    polygon.moved_part_lies_on(
      image.polygon.value,
      patch.polygon.value,
      original.polygon.value,
      placing,
      stride.scale(first),
      stride.scale(second),
    )
  }
}

proof fn fragment_stays_in_its_copy<Tag: Owned + Copy>(
  fragment: Patch<Tag>,
  row: Solid<Tag>,
  source: Solid<Tag>,
  stride: Triple,
  count: Int,
) {
  require row.is_copied_from(source, stride, count), row.is_source_of(fragment, false)
  claim source.has_copy_with(fragment, stride, count)

  prove every patch in row.patches {
    if identical(fragment.tag, patch.tag)
        and fragment.polygon.is_within(patch.polygon.value)
        and identical(fragment.polygon.plane, patch.polygon.plane) {
      every i in 0..count {
        if source.has_original_of(patch, stride, i) { source.has_original_of(fragment, stride, i) }
      }
    }
  } by {
    polygon.part_lies_on(fragment.polygon.value, patch.polygon.value)
  }
}
