// Why each spot of a polygon ends up in the cells that are on its two sides.

part of clip

// A descent only ever goes on to a probe of lower rank.
spec fn Probe.rank(self) -> Int {
  match self {
    :both_sides => 2
    :front(_) => 1
    :back(_) => 0
  }
}

// The contact that a descent from a cell should find at a spot.
spec fn Probe.finds(self, tree: Tree, id: CellId, spot: Spot) -> Contact? {
  shape = tree.shape(id)
  match self {
    :both_sides => shape.contact(spot)
    :front(behind) =>
      rules.contact(try shape.fills(spot), try tree.shape(behind).fills(spot.reversed()))
    :back(fills_front) => rules.contact(fills_front, try shape.fills(spot.reversed()))
  }
}

proof fn covers_itself(piece: Frozen<Polygon>) {
  claim every spot: Spot {
    if piece.surrounds(spot) { covers([piece], spot, times: 1) }
  } by {
    polygon.holds_what_it_surrounds(piece.value, spot)
  }
}

// Whether a divided cell's answer for one side of a spot, if it has one, is a child's.
spec fn defers(cell: Shape, child: Shape, spot: Spot) -> Bool {
  cell.fills(spot) is none or cell.fills(spot) == child.fills(spot)
}

spec fn is_led_on(piece: Polygon, divider: Plane, front: Shape, back: Shape, spot: Spot) -> Bool {
  form = divider.form()
  cell = Shape.divided(form, front, back)
  if piece.is_ahead_of(form) and piece.is_ahead_of(form.reversed()) {
    is_aligned = piece.plane.form().normal.leading_sign() == form.normal.leading_sign()
    return defers(cell, if is_aligned { front } else { back }, spot)
      and defers(cell, if is_aligned { back } else { front }, spot.reversed())
  }

  height = form.height(spot.place)
  if height == 0 {
    return cell.fills(spot) is none and cell.fills(spot.reversed()) is none
  }

  child = if height > 0 { front } else { back }
  defers(cell, child, spot)
    and defers(cell, child, spot.reversed())
    and not piece.is_ahead_of(if height > 0 { form.reversed() } else { form })
}

proof fn spots_follow_their_piece(piece: Polygon, divider: Plane, front: Shape, back: Shape) {
  claim every spot: Spot {
    if piece.surrounds(spot) { is_led_on(piece, divider, front, back, spot) }
  } by {
    form = divider.form()
    polygon.holds_what_it_surrounds(piece, spot)
    space.like_forms_lean_alike(piece.plane.form(), spot.form)
    if form.is_like(spot.form) {
      space.like_forms_lean_alike(form, spot.form)
      prove piece.is_ahead_of(form) and piece.is_ahead_of(form.reversed())
    }

    if form.is_like(spot.form.reversed()) {
      space.like_forms_lean_alike(form, spot.form.reversed())
      prove piece.is_ahead_of(form) and piece.is_ahead_of(form.reversed())
    }
  }
}

// A spot that's off the cutter is covered only by what's kept of the part on its side.
proof fn halves_cover(
  kept: [Frozen<Polygon>],
  from_front: [Frozen<Polygon>],
  from_back: [Frozen<Polygon>],
  front: Polygon,
  back: Polygon,
  cutter: Form,
) {
  require identical(kept, from_front + from_back)
  require are_parts_of(from_front, front), front.is_ahead_of(cutter)
  require are_parts_of(from_back, back), back.is_ahead_of(cutter.reversed())
  claim every spot: Spot {
    height = cutter.height(spot.place)
    half = if height > 0 { from_front } else { from_back }
    if height != 0 {
      covers(kept, spot, 0) == covers(half, spot, 0)
        and covers(kept, spot, 1) == covers(half, spot, 1)
    }
  } by {
    if cutter.height(spot.place) > 0 {
      prove every part in from_back { not part.holds(spot.place) }
    } else {
      prove every part in from_front { not part.holds(spot.place) }
    }
  }
}

pub proof fn covers_add_up(a: [Frozen<Polygon>], b: [Frozen<Polygon>], spot: Spot) {
  claim count_at(a + b, spot) == count_at(a, spot) + count_at(b, spot)
  claim is_clear_of_edges(a + b, spot)
    == (is_clear_of_edges(a, spot) and is_clear_of_edges(b, spot))
}

pub proof fn parts_cover_no_more(parts: [Frozen<Polygon>], whole: Frozen<Polygon>, spot: Spot) {
  require are_parts_of(parts, whole.value)
  claim count_at([whole], spot) == Int(whole.meets(spot))
  claim if whole.meets(spot) {
    is_clear_of_edges([whole], spot) == whole.surrounds(spot)
  } else {
    covers(parts, spot, times: 0)
  }

  prove every part in parts {
    if part.holds(spot.place) { whole.holds(spot.place) }
  }
}

pub proof fn flips_cover_alike(flips: [Frozen<Polygon>], polygons: [Frozen<Polygon>], spot: Spot) {
  require flips.size == polygons.size, every i, flip in flips { flip.is_flip_of(polygons[i].value) }
  claim count_at(flips, spot.reversed()) == count_at(polygons, spot)
  claim if is_clear_of_edges(polygons, spot) { is_clear_of_edges(flips, spot.reversed()) }

  prove every i, flip in flips { flip.meets(spot.reversed()) == polygons[i].meets(spot) } by {
    prove flip.holds(spot.place) == polygons[i].holds(spot.place)
    prove flip.plane.form().is_like(spot.form.reversed())
      == polygons[i].plane.form().is_like(spot.form)
  }
}
