// Facts about places and planes.

part of space

pub proof fn cramer_solves(a: Form, b: Form, c: Form, place: Place) {
  along = a.normal.cross(b.normal)
  moment = a.normal.scale(b.offset).sub(b.normal.scale(a.offset))

  require place.scaled == moment.cross(c.normal).sub(along.scale(c.offset))
  require place.weight == along.dot(c.normal)

  claim a.height(place) == 0, b.height(place) == 0, c.height(place) == 0
  opposite = Place { scaled: place.scaled.neg(), weight: -place.weight }
  claim a.height(opposite) == 0, b.height(opposite) == 0, c.height(opposite) == 0
}

// The plane that's made from three places holds them all.
pub proof fn plane_holds_its_places(a: Triple, b: Triple, c: Triple, weight: Int) {
  plane = Form.through(Place { scaled: a, weight }, b.sub(a).cross(c.sub(a)))
  claim plane.height(Place { scaled: a, weight }) == 0
  claim plane.height(Place { scaled: b, weight }) == 0
  claim plane.height(Place { scaled: c, weight }) == 0
}

// The place that's reached by weighing two others.
spec fn mix(a: Place, a_share: Int, b: Place, b_share: Int) -> Place {
  claim every form: Form {
    form.height(result) == form.height(a) * a_share + form.height(b) * b_share
  }

  Place {
    scaled: a.scaled.scale(a_share).add(b.scaled.scale(b_share)),
    weight: a.weight * a_share + b.weight * b_share,
  }
}

// Any four planes' heights at one place are tied together by their normals.
proof fn heights_are_tied(a: Form, b: Form, c: Form, d: Form, place: Place) {
  require place.weight == 0, a.height(place) == 0, b.height(place) == 0, c.height(place) == 0
  require a.normal.cross(b.normal).dot(c.normal) != 0
  claim d.height(place) == 0

  (p, q, r, s, v) = (a.normal, b.normal, c.normal, d.normal, place.scaled)
  prove p.dot(v) == 0 and q.dot(v) == 0 and r.dot(v) == 0
  prove p.cross(q).dot(r) * s.dot(v)
    == s.cross(q).dot(r) * p.dot(v) + p.cross(s).dot(r) * q.dot(v) + p.cross(q).dot(s) * r.dot(v)
  prove s.dot(v) == 0
}

// Where a cutter crosses an edge, it meets the edge's two planes between the edge's ends.
pub proof fn crossing_is_between(
  crossing: Place,
  start: Place,
  end: Place,
  plane: Form,
  edge: Form,
  cutter: Form,
) {
  require crossing.is_meeting_of(plane, edge, cutter), start.weight > 0, end.weight > 0
  require plane.height(start) == 0, plane.height(end) == 0
  require edge.height(start) == 0, edge.height(end) == 0
  require cutter.height(start) > 0 > cutter.height(end)
    or cutter.height(start) < 0 < cutter.height(end)
  claim crossing.is_between(start, end)

  (start_share, end_share) = (cutter.height(end).abs(), cutter.height(start).abs())
  mixed = mix(start, start_share, end, end_share)
  prove mixed.weight > 0
  prove plane.height(mixed) == 0 and edge.height(mixed) == 0 and cutter.height(mixed) == 0
  prove every form: Form {
    sign_of(form.height(crossing)) == sign_of(form.height(mixed))
  } by {
    meeting_is_unique(crossing, mixed, plane, edge, cutter, form)
  }

  prove every form: Form {
    (if form.height(start) >= 0 and form.height(end) >= 0 { form.height(mixed) >= 0 })
      and (if form.height(start) > 0 and form.height(end) >= 0 { form.height(mixed) > 0 })
      and (if form.height(start) >= 0 and form.height(end) > 0 { form.height(mixed) > 0 })
  } by {
    sign_is_kept(form.height(start), start_share)
    sign_is_kept(form.height(end), end_share)
  }

  unfold crossing.is_between(start, end)
}

proof fn meeting_is_unique(meeting: Place, other: Place, a: Form, b: Form, c: Form, form: Form) {
  require meeting.is_meeting_of(a, b, c), other.weight > 0
  require a.height(other) == 0, b.height(other) == 0, c.height(other) == 0
  claim sign_of(form.height(meeting)) == sign_of(form.height(other))

  heights_are_tied(a, b, c, form, mix(meeting, other.weight, other, -meeting.weight))
  sign_is_kept(form.height(meeting), other.weight)
  sign_is_kept(form.height(other), meeting.weight)
}

proof fn sign_is_kept(number: Int, factor: Int) {
  require factor > 0
  claim sign_of(number * factor) == sign_of(number)
}
