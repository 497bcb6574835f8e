// Why a replay that leaves out the paths with stand-ins speaks for the whole tree.
part of stand_ins

spec fn StandIns.is_base(self, names: [NameId]) -> Bool {
  every name in names { @in_log.has(name) }
}

// A path that's all base has an empty tail.
spec fn StandIns.is_tail(self, names: [NameId]) -> Bool {
  names.is_empty() or not @in_log.has(names[0])
}

spec fn StandIns.base_size(self, names: [NameId]) -> Int {
  claim 0 <= result <= names.size and @is_base(names[..result]) and @is_tail(names[result..])

  names.find_where(name => not @in_log.has(name)) else names.size
}

spec fn StandIns.followed(self, tail: [NameId]) -> [NameId] {
  if @by_tail.get(tail) is some(other) { other } else { tail }
}

proof fn cuts_back(stand_ins: StandIns, base: [NameId], tail: [NameId]) {
  require stand_ins.is_base(base), stand_ins.is_tail(tail)
  claim stand_ins.base_size(base + tail) == base.size
}

// The surveys, and the paths that had numbers when their stand-ins were found.
spec data Ends { paths: Paths, first: Survey, last: Survey }

// Where a survey may have a tail.
spec data Spot { is_in_last: Bool, base: List<NameId> }

spec fn Ends.under(self, spot: Spot, tail: [NameId]) -> Entry? {
  in_survey(@paths, if spot.is_in_last { @last } else { @first }, spot.base + tail)
}

// Whether both are missing, or have one kind and are alike in whether their inodes are known.
spec fn look_alike(one: Entry?, other: Entry?) -> Bool {
  one?.kind == other?.kind and (one?.inode.number() is none) == (other?.inode.number() is none)
}

spec fn Ends.are_alike_at(self, tail: [NameId], other: [NameId], spot: Spot, also: Spot) -> Bool {
  opaque
  look_alike(@under(spot, tail), @under(spot, other))
    and (@under(spot, tail)?.inode == @under(also, tail)?.inode)
      == (@under(spot, other)?.inode == @under(also, other)?.inode)
}

// Whether the surveys say the same of two tails.
spec fn StandIns.are_alike(self, ends: Ends, tail: [NameId], other: [NameId]) -> Bool {
  opaque
  every spot: Spot, also: Spot {
    if @is_base(spot.base) and @is_base(also.base) { ends.are_alike_at(tail, other, spot, also) }
  }
}

spec fn StandIns.can_name(self, paths: Paths, action: Action) -> Bool {
  (one, other) = by_names.ends(action)
  paths.is_numbered(one)
    and paths.is_numbered(other)
    and @is_base(paths.names_of(one))
    and @is_base(paths.names_of(other))
}

spec fn StandIns.fit(self, ends: Ends) -> Bool {
  by_names.is_numbered(ends.paths, ends.first)
    and by_names.is_numbered(ends.paths, ends.last)
    and every tail, other in @by_tail {
      not tail.is_empty()
        and not other.is_empty()
        and @is_tail(tail)
        and @is_tail(other)
        and not @by_tail.has(other)
        and @are_alike(ends, tail, other)
    }
}

spec fn StandIns.is_left_out(self, paths: Paths, path: PathId) -> Bool {
  names = paths.names_of(path)
  @by_tail.has(names[@base_size(names)..])
}

// Whether what's at a tail and what's at its stand-in have come from one base of the first survey.
spec fn StandIns.came_together(
  self,
  ends: Ends,
  tail: [NameId],
  followed: Entry?,
  own: Entry?,
) -> Bool {
  opaque
  if tail.is_empty() { return followed == own }
  (followed is none and own is none)
    or any origin: Spot { @came_from(ends, tail, followed, own, origin) }
}

spec fn StandIns.came_from(
  self,
  ends: Ends,
  tail: [NameId],
  followed: Entry?,
  own: Entry?,
  origin: Spot,
) -> Bool {
  not origin.is_in_last
    and @is_base(origin.base)
    and followed == ends.under(origin, @followed(tail))
    and own == ends.under(origin, tail)
}

proof fn are_alike(stand_ins: StandIns, ends: Ends, tail: [NameId], spot: Spot, also: Spot) {
  require stand_ins.fit(ends), stand_ins.is_base(spot.base), stand_ins.is_base(also.base)
  claim ends.are_alike_at(tail, stand_ins.followed(tail), spot, also)

  if stand_ins.by_tail.get(tail) is some(other) { prove stand_ins.are_alike(ends, tail, other) }
}

spec fn StandIns.mirror_at(
  self,
  ends: Ends,
  thin: View,
  whole: View,
  base: [NameId],
  tail: [NameId],
) -> Bool {
  opaque
  @came_together(ends, tail, thin.at(base + @followed(tail)), whole.at(base + tail))
}

// Whether the whole tree is just what the thin one stands for.
spec fn StandIns.mirror(self, ends: Ends, thin: View, whole: View) -> Bool {
  opaque
  every base: Route, tail: Route {
    if @is_base(base.names) and @is_tail(tail.names) {
      @mirror_at(ends, thin, whole, base.names, tail.names)
    }
  }
}

proof fn mirror_holds(
  stand_ins: StandIns,
  ends: Ends,
  thin: View,
  whole: View,
  base: [NameId],
  tail: [NameId],
) {
  require stand_ins.mirror(ends, thin, whole), stand_ins.is_base(base), stand_ins.is_tail(tail)
  claim stand_ins.mirror_at(ends, thin, whole, base, tail)

  prove stand_ins.mirror_at(
    ends,
    thin,
    whole,
    Route { names: base }.names,
    Route { names: tail }.names,
  )
}

spec fn Ends.number(self, view: View) -> Bool {
  view.paths.extends(@paths) and linux.is_sound(view.paths, view.tree)
}

// A change that names only bases treats a path just as it does its base, or else leaves it alone.
spec fn base_source(action: Action, one: [NameId], other: [NameId], base: [NameId]) -> [NameId]? {
  if action is :rename(_, _) | :exchange(_, _) { source(action, one, other, base) } else { base }
}

proof fn tail_rides(
  stand_ins: StandIns,
  action: Action,
  one: [NameId],
  other: [NameId],
  base: [NameId],
  tail: [NameId],
) {
  require stand_ins.is_base(one), stand_ins.is_base(other), stand_ins.is_base(base)
  require stand_ins.is_tail(tail), not tail.is_empty()
  claim base + tail != one
  claim if base_source(action, one, other, base) is some(from) {
    stand_ins.is_base(from) and source(action, one, other, base + tail) == some(from + tail)
  } else {
    source(action, one, other, base + tail) is none
  }

  prove (base + tail)[base.size] == tail[0]
  prove one.is_prefix_of(base + tail) == one.is_prefix_of(base)
  prove other.is_prefix_of(base + tail) == other.is_prefix_of(base)
}

proof fn same_at_base(stand_ins: StandIns, ends: Ends, thin: View, whole: View, path: PathId) {
  require stand_ins.fit(ends),
    stand_ins.mirror(ends, thin, whole),
    ends.number(thin),
    ends.number(whole)
  require ends.paths.is_numbered(path), stand_ins.is_base(ends.paths.names_of(path))
  claim thin.tree.entry(path)?.kind == whole.tree.entry(path)?.kind
  claim path == top or thin.tree.entry(path) == whole.tree.entry(path)

  keeps_names(ends.paths, thin.paths, path)
  keeps_names(ends.paths, whole.paths, path)
  names_lead_back(thin.paths, path)
  names_lead_back(whole.paths, path)
  mirror_holds(stand_ins, ends, thin, whole, ends.paths.names_of(path), [])
}

proof fn same_kind(
  stand_ins: StandIns,
  ends: Ends,
  thin: View,
  whole: View,
  base: [NameId],
  tail: [NameId],
) {
  require stand_ins.fit(ends),
    stand_ins.mirror(ends, thin, whole),
    stand_ins.is_base(base),
    stand_ins.is_tail(tail)
  claim thin.at(base + stand_ins.followed(tail))?.kind == whole.at(base + tail)?.kind

  mirror_holds(stand_ins, ends, thin, whole, base, tail)
  (followed, own) = (thin.at(base + stand_ins.followed(tail)), whole.at(base + tail))
  prove every origin: Spot {
    if stand_ins.came_from(ends, tail, followed, own, origin) { followed?.kind == own?.kind }
  } by {
    are_alike(stand_ins, ends, tail, origin, origin)
  }
}

proof fn stays_empty(stand_ins: StandIns, ends: Ends, thin: View, whole: View, folder: PathId) {
  require stand_ins.fit(ends),
    stand_ins.mirror(ends, thin, whole),
    ends.number(thin),
    ends.number(whole)
  require ends.paths.is_numbered(folder), stand_ins.is_base(ends.paths.names_of(folder))
  claim if linux.is_empty(thin.paths, thin.tree, folder) {
    linux.is_empty(whole.paths, whole.tree, folder)
  }

  keeps_names(ends.paths, thin.paths, folder)
  keeps_names(ends.paths, whole.paths, folder)
  prove every path: PathId {
    if path != top and whole.paths.folder_of(path) == folder and whole.tree.has(path) {
      not linux.is_empty(thin.paths, thin.tree, folder)
    }
  } by {
    names = whole.paths.names_of(path)
    at = stand_ins.base_size(names)
    names_lead_back(whole.paths, path)
    prove names[..at] + names[at..] == names and at >= names.size - 1
    same_kind(stand_ins, ends, thin, whole, names[..at], names[at..])
    prove thin.at(names[..at] + stand_ins.followed(names[at..])) is not none
    if thin.paths.path_of(names[..at] + stand_ins.followed(names[at..])) is some(below) {
      within_by_names(thin.paths, below, folder)
      prove below != folder and thin.paths.is_within(below, folder)
      has_all_above(thin.paths, thin.tree, below, folder)
    }
  }
}

// What Linux allows in the thin tree, it allows in the whole one.
proof fn is_allowed(stand_ins: StandIns, ends: Ends, thin: View, whole: View, action: Action) {
  require stand_ins.fit(ends),
    stand_ins.mirror(ends, thin, whole),
    ends.number(thin),
    ends.number(whole)
  require stand_ins.can_name(ends.paths, action), linux.allows(thin.paths, thin.tree, action)
  claim linux.allows(whole.paths, whole.tree, action)

  (one, other) = by_names.ends(action)
  same_at_base(stand_ins, ends, thin, whole, one)
  same_at_base(stand_ins, ends, thin, whole, other)
  same_at_base(stand_ins, ends, thin, whole, ends.paths.folder_of(other))
  stays_empty(stand_ins, ends, thin, whole, other)
  stays_within(ends.paths, thin.paths, one, other)
  stays_within(ends.paths, thin.paths, other, one)
  stays_within(ends.paths, whole.paths, one, other)
  stays_within(ends.paths, whole.paths, other, one)
}

proof fn still_mirror(
  stand_ins: StandIns,
  ends: Ends,
  thin: View,
  whole: View,
  action: Action,
  thin_after: View,
  whole_after: View,
) {
  require stand_ins.fit(ends),
    stand_ins.mirror(ends, thin, whole),
    ends.number(thin),
    ends.number(whole)
  require stand_ins.can_name(ends.paths, action),
    thin.steps_to(action, thin_after),
    whole.steps_to(action, whole_after)
  claim stand_ins.mirror(ends, thin_after, whole_after)

  (one_end, other_end) = by_names.ends(action)
  (one, other) = (ends.paths.names_of(one_end), ends.paths.names_of(other_end))
  keeps_names(ends.paths, thin.paths, one_end)
  keeps_names(ends.paths, thin.paths, other_end)
  keeps_names(ends.paths, whole.paths, one_end)
  keeps_names(ends.paths, whole.paths, other_end)
  same_at_base(stand_ins, ends, thin, whole, one_end)
  same_at_base(stand_ins, ends, thin, whole, other_end)
  prove does_nothing(thin.tree, action) == does_nothing(whole.tree, action)
  prove every route: Route, rest: Route {
    if stand_ins.is_base(route.names) and stand_ins.is_tail(rest.names) {
      stand_ins.mirror_at(ends, thin_after, whole_after, route.names, rest.names)
    }
  } by {
    (base, tail) = (route.names, rest.names)
    step_leaves(thin, action, thin_after, base + stand_ins.followed(tail))
    step_leaves(whole, action, whole_after, base + tail)
    if does_nothing(thin.tree, action) {
      mirror_holds(stand_ins, ends, thin, whole, base, tail)
    } else if tail.is_empty() {
      prove base + tail == base and stand_ins.followed(tail) == tail
      if source(action, one, other, base) is some(from) {
        prove stand_ins.is_base(from) and from + tail == from
        mirror_holds(stand_ins, ends, thin, whole, from, tail)
      }

      prove thin_after.at(base) == whole_after.at(base)
    } else {
      tail_rides(stand_ins, action, one, other, base, tail)
      tail_rides(stand_ins, action, one, other, base, stand_ins.followed(tail))
      if base_source(action, one, other, base) is some(from) {
        mirror_holds(stand_ins, ends, thin, whole, from, tail)
        prove whole_after.at(base + tail) == whole.at(from + tail)
        prove thin_after.at(base + stand_ins.followed(tail))
          == thin.at(from + stand_ins.followed(tail))
      } else {
        prove whole_after.at(base + tail) is none
        prove thin_after.at(base + stand_ins.followed(tail)) is none
      }
    }
  }
}
