// Why a replay that leaves out the paths with stand-ins speaks for the whole tree.
//
// The tree of that replay is the thin one. It mirrors the whole tree at first, each change keeps
// that so, and so it matches the last survey only if the whole tree does.
part of stand_ins

spec fn StandIns.is_base(self, names: [NameId]) -> Bool {
  every name in names { @in_log.has(name) }
}

// A path that's all base has an empty tail.
spec fn StandIns.is_tail(self, names: [NameId]) -> Bool {
  names.is_empty() or not @in_log.has(names[0])
}

spec fn StandIns.base_size(self, names: [NameId]) -> Int {
  claim 0 <= result <= names.size and @is_base(names[..result]) and @is_tail(names[result..])

  names.find_where(name => not @in_log.has(name)) else names.size
}

spec fn StandIns.followed(self, tail: [NameId]) -> [NameId] {
  if @by_tail.get(tail) is some(other) { other } else { tail }
}

// The surveys, and the paths that had numbers when their stand-ins were found.
spec data Surveys { paths: Paths, first: Survey, last: Survey }

// Where a survey may have a tail.
spec data Spot { is_in_last: Bool, base: List<NameId> }

spec fn Surveys.under(self, spot: Spot, tail: [NameId]) -> Entry? {
  in_survey(@paths, if spot.is_in_last { @last } else { @first }, spot.base + tail)
}

// Whether both are missing, or have one kind and are alike in whether their inodes are known.
spec fn look_alike(one: Entry?, other: Entry?) -> Bool {
  one?.kind == other?.kind and (one?.inode.number() is none) == (other?.inode.number() is none)
}

spec fn Surveys.are_alike_at(
  self,
  tail: [NameId],
  other: [NameId],
  spot: Spot,
  also: Spot,
) -> Bool {
  opaque
  look_alike(@under(spot, tail), @under(spot, other))
    and (@under(spot, tail)?.inode == @under(also, tail)?.inode)
      == (@under(spot, other)?.inode == @under(also, other)?.inode)
}

// Whether the surveys say the same of two tails.
spec fn StandIns.are_alike(self, surveys: Surveys, tail: [NameId], other: [NameId]) -> Bool {
  opaque
  every spot: Spot, also: Spot {
    if @is_base(spot.base) and @is_base(also.base) { surveys.are_alike_at(tail, other, spot, also) }
  }
}

spec fn StandIns.can_name(self, paths: Paths, action: Action) -> Bool {
  (one, other) = action.ends()
  paths.is_numbered(one)
    and paths.is_numbered(other)
    and @is_base(paths.names_of(one))
    and @is_base(paths.names_of(other))
}

spec fn StandIns.fit(self, surveys: Surveys) -> Bool {
  by_names.is_numbered(surveys.paths, surveys.first)
    and by_names.is_numbered(surveys.paths, surveys.last)
    and every tail, other in @by_tail {
      not tail.is_empty()
        and not other.is_empty()
        and @is_tail(tail)
        and @is_tail(other)
        and not @by_tail.has(other)
        and @are_alike(surveys, tail, other)
    }
}

spec fn StandIns.is_left_out(self, paths: Paths, path: PathId) -> Bool {
  names = paths.names_of(path)
  @by_tail.has(names[@base_size(names)..])
}

// Whether what's at a tail and what's at its stand-in have come from one base of the first survey.
spec fn StandIns.came_together(
  self,
  surveys: Surveys,
  tail: [NameId],
  followed: Entry?,
  own: Entry?,
) -> Bool {
  opaque
  if tail.is_empty() { return followed == own }
  (followed is none and own is none)
    or any origin: Spot { @came_from(surveys, tail, followed, own, origin) }
}

spec fn StandIns.came_from(
  self,
  surveys: Surveys,
  tail: [NameId],
  followed: Entry?,
  own: Entry?,
  origin: Spot,
) -> Bool {
  not origin.is_in_last
    and @is_base(origin.base)
    and followed == surveys.under(origin, @followed(tail))
    and own == surveys.under(origin, tail)
}

proof fn are_alike(stand_ins: StandIns, surveys: Surveys, tail: [NameId], spot: Spot, also: Spot) {
  require stand_ins.fit(surveys), stand_ins.is_base(spot.base), stand_ins.is_base(also.base)
  claim surveys.are_alike_at(tail, stand_ins.followed(tail), spot, also)

  if stand_ins.by_tail.get(tail) is some(other) { prove stand_ins.are_alike(surveys, tail, other) }
}

spec fn StandIns.mirror_at(
  self,
  surveys: Surveys,
  thin: View,
  whole: View,
  base: [NameId],
  tail: [NameId],
) -> Bool {
  opaque
  @came_together(surveys, tail, thin.at(base + @followed(tail)), whole.at(base + tail))
}

// Whether the whole tree is just what the thin one stands for.
spec fn StandIns.mirror(self, surveys: Surveys, thin: View, whole: View) -> Bool {
  opaque
  every base: Route, tail: Route {
    if @is_base(base.names) and @is_tail(tail.names) {
      @mirror_at(surveys, thin, whole, base.names, tail.names)
    }
  }
}

proof fn mirror_holds(
  stand_ins: StandIns,
  surveys: Surveys,
  thin: View,
  whole: View,
  base: [NameId],
  tail: [NameId],
) {
  require stand_ins.mirror(surveys, thin, whole), stand_ins.is_base(base), stand_ins.is_tail(tail)
  claim stand_ins.mirror_at(surveys, thin, whole, base, tail)
}

spec fn Surveys.number(self, view: View) -> Bool {
  view.paths.extends(@paths) and linux.is_sound(view.paths, view.tree)
}

// A change that names only bases treats a path just as it does its base, or else leaves it alone.
spec fn base_source(action: Action, one: [NameId], other: [NameId], base: [NameId]) -> [NameId]? {
  if action is :rename(_, _) | :exchange(_, _) { source(action, one, other, base) } else { base }
}

proof fn tail_rides(
  stand_ins: StandIns,
  action: Action,
  one: [NameId],
  other: [NameId],
  base: [NameId],
  tail: [NameId],
) {
  require stand_ins.is_base(one), stand_ins.is_base(other), stand_ins.is_base(base)
  require stand_ins.is_tail(tail), not tail.is_empty()
  claim base + tail != one
  claim if base_source(action, one, other, base) is some(from) {
    stand_ins.is_base(from) and source(action, one, other, base + tail) == some(from + tail)
  } else {
    source(action, one, other, base + tail) is none
  }
}

proof fn same_at_base(
  stand_ins: StandIns,
  surveys: Surveys,
  thin: View,
  whole: View,
  path: PathId,
) {
  require stand_ins.fit(surveys),
    stand_ins.mirror(surveys, thin, whole),
    surveys.number(thin),
    surveys.number(whole)
  require surveys.paths.is_numbered(path), stand_ins.is_base(surveys.paths.names_of(path))
  claim thin.tree.entry(path)?.kind == whole.tree.entry(path)?.kind
  claim path == top or thin.tree.entry(path) == whole.tree.entry(path)

  keeps_names(surveys.paths, thin.paths, path)
  keeps_names(surveys.paths, whole.paths, path)
  names_lead_back(thin.paths, path)
  names_lead_back(whole.paths, path)
  mirror_holds(stand_ins, surveys, thin, whole, surveys.paths.names_of(path), [])
}

proof fn same_kind(
  stand_ins: StandIns,
  surveys: Surveys,
  thin: View,
  whole: View,
  base: [NameId],
  tail: [NameId],
) {
  require stand_ins.fit(surveys),
    stand_ins.mirror(surveys, thin, whole),
    stand_ins.is_base(base),
    stand_ins.is_tail(tail)
  claim thin.at(base + stand_ins.followed(tail))?.kind == whole.at(base + tail)?.kind

  (followed, own) = (thin.at(base + stand_ins.followed(tail)), whole.at(base + tail))
  prove every origin: Spot {
    if stand_ins.came_from(surveys, tail, followed, own, origin) { followed?.kind == own?.kind }
  } by {
    are_alike(stand_ins, surveys, tail, origin, origin)
  }
}

proof fn stays_empty(
  stand_ins: StandIns,
  surveys: Surveys,
  thin: View,
  whole: View,
  folder: PathId,
) {
  require stand_ins.fit(surveys),
    stand_ins.mirror(surveys, thin, whole),
    surveys.number(thin),
    surveys.number(whole)
  require surveys.paths.is_numbered(folder), stand_ins.is_base(surveys.paths.names_of(folder))
  claim if linux.is_empty(thin.paths, thin.tree, folder) {
    linux.is_empty(whole.paths, whole.tree, folder)
  }

  keeps_names(surveys.paths, whole.paths, folder)
  prove every path: PathId {
    if path != top and whole.paths.folder_of(path) == folder and whole.tree.has(path) {
      not linux.is_empty(thin.paths, thin.tree, folder)
    }
  } by {
    names = whole.paths.names_of(path)
    at = stand_ins.base_size(names)
    names_lead_back(whole.paths, path)
    same_kind(stand_ins, surveys, thin, whole, names[..at], names[at..])
    if thin.paths.path_of(names[..at] + stand_ins.followed(names[at..])) is some(below) {
      within_by_names(thin.paths, below, folder)
      has_all_above(thin.paths, thin.tree, below, folder)
    }
  }
}

// What Linux allows in the thin tree, it allows in the whole one.
proof fn is_allowed(
  stand_ins: StandIns,
  surveys: Surveys,
  thin: View,
  whole: View,
  action: Action,
) {
  require stand_ins.fit(surveys),
    stand_ins.mirror(surveys, thin, whole),
    surveys.number(thin),
    surveys.number(whole)
  require stand_ins.can_name(surveys.paths, action), linux.allows(thin.paths, thin.tree, action)
  claim linux.allows(whole.paths, whole.tree, action)

  (one, other) = action.ends()
  same_at_base(stand_ins, surveys, thin, whole, one)
  same_at_base(stand_ins, surveys, thin, whole, other)
  same_at_base(stand_ins, surveys, thin, whole, surveys.paths.folder_of(other))
  stays_empty(stand_ins, surveys, thin, whole, other)
  stays_within(surveys.paths, thin.paths, one, other)
  stays_within(surveys.paths, thin.paths, other, one)
  stays_within(surveys.paths, whole.paths, one, other)
}

proof fn still_mirror(
  stand_ins: StandIns,
  surveys: Surveys,
  thin: View,
  whole: View,
  action: Action,
  thin_after: View,
  whole_after: View,
) {
  require stand_ins.fit(surveys),
    stand_ins.mirror(surveys, thin, whole),
    surveys.number(thin),
    surveys.number(whole)
  require stand_ins.can_name(surveys.paths, action),
    thin.steps_to(action, thin_after),
    whole.steps_to(action, whole_after)
  claim stand_ins.mirror(surveys, thin_after, whole_after)

  (one_end, other_end) = action.ends()
  (one, other) = (surveys.paths.names_of(one_end), surveys.paths.names_of(other_end))
  keeps_names(surveys.paths, thin.paths, one_end)
  keeps_names(surveys.paths, thin.paths, other_end)
  keeps_names(surveys.paths, whole.paths, one_end)
  keeps_names(surveys.paths, whole.paths, other_end)
  same_at_base(stand_ins, surveys, thin, whole, one_end)
  same_at_base(stand_ins, surveys, thin, whole, other_end)
  prove does_nothing(thin.tree, action) == does_nothing(whole.tree, action)
  prove every route: Route, rest: Route {
    if stand_ins.is_base(route.names) and stand_ins.is_tail(rest.names) {
      stand_ins.mirror_at(surveys, thin_after, whole_after, route.names, rest.names)
    }
  } by {
    (base, tail) = (route.names, rest.names)
    step_leaves(thin, action, thin_after, base + stand_ins.followed(tail))
    step_leaves(whole, action, whole_after, base + tail)
    if does_nothing(thin.tree, action) {
      // Both trees are as they were.
      mirror_holds(stand_ins, surveys, thin, whole, base, tail)
    } else if tail.is_empty() {
      prove base + tail == base and stand_ins.followed(tail) == tail
      if source(action, one, other, base) is some(from) {
        prove stand_ins.is_base(from) and from + tail == from
        mirror_holds(stand_ins, surveys, thin, whole, from, tail)
      }

      prove thin_after.at(base) == whole_after.at(base)
    } else {
      tail_rides(stand_ins, action, one, other, base, tail)
      tail_rides(stand_ins, action, one, other, base, stand_ins.followed(tail))
      if base_source(action, one, other, base) is some(from) {
        mirror_holds(stand_ins, surveys, thin, whole, from, tail)
        prove whole_after.at(base + tail) == whole.at(from + tail)
        prove thin_after.at(base + stand_ins.followed(tail))
          == thin.at(from + stand_ins.followed(tail))
      } else {
        prove whole_after.at(base + tail) is none
      }
    }
  }
}

pub spec fn StandIns.suit(
  self,
  paths: Paths,
  first: Survey,
  actions: [Action],
  last: Survey,
) -> Bool {
  @fit(Surveys { paths, first, last }) and every action in actions { @can_name(paths, action) }
}

pub spec fn StandIns.thin_out(self, paths: Paths, survey: Survey, thin: Survey) -> Bool {
  every path: PathId {
    thin.get(path) == if @is_left_out(paths, path) { none } else { survey.get(path) }
  }
}

spec fn Place.spot(self) -> Spot { Spot { is_in_last: @is_in_last, base: @base } }

spec fn StandIns.are_in_surveys(
  self,
  surveys: Surveys,
  entries: Map<Names, List<(Place, Entry)>>,
) -> Bool {
  every tail, own in entries {
    not tail.is_empty() and @is_tail(tail) and every (place, entry) in own {
      @is_base(place.base) and surveys.under(place.spot(), tail) == some(entry)
    }
  }
}

spec fn has_place(
  entries: Map<Names, List<(Place, Entry)>>,
  tail: [NameId],
  is_in_last: Bool,
  base: [NameId],
) -> Bool {
  entries.get(tail) is some(own) and any at in 0..own.size {
    own[at].0.is_in_last == is_in_last and own[at].0.base == base
  }
}

spec fn StandIns.is_listed(
  self,
  paths: Paths,
  entries: Map<Names, List<(Place, Entry)>>,
  is_in_last: Bool,
  path: PathId,
) -> Bool {
  names = paths.names_of(path)
  at = @base_size(names)
  paths.is_numbered(path)
    and (at == names.size or has_place(entries, names[at..], is_in_last, names[..at]))
}

spec fn StandIns.has_listed(
  self,
  surveys: Surveys,
  entries: Map<Names, List<(Place, Entry)>>,
  is_in_last: Bool,
) -> Bool {
  every path, _ in (if is_in_last { surveys.last } else { surveys.first }) {
    @is_listed(surveys.paths, entries, is_in_last, path)
  }
}

spec fn keeps_all(
  earlier: Map<Names, List<(Place, Entry)>>,
  later: Map<Names, List<(Place, Entry)>>,
) -> Bool {
  every tail, own in earlier { later.get(tail) is some(more) and own.is_prefix_of(more) }
}

spec fn is_look(entry: (Place, Entry), look: Look) -> Bool {
  look.place == entry.0
    and look.kind == entry.1.kind
    and look.is_known == (entry.1.inode is :known(_))
}

spec fn are_looks(entries: [(Place, Entry)], looks: [Look]) -> Bool {
  looks.size == entries.size and every at in 0..looks.size {
    is_look(entries[at], looks[at]) and every other in 0..looks.size {
      (looks[at].twin == looks[other].twin) == (entries[at].1.inode == entries[other].1.inode)
    }
  }
}

proof fn is_found(
  stand_ins: StandIns,
  surveys: Surveys,
  entries: Map<Names, List<(Place, Entry)>>,
  tail: [NameId],
  spot: Spot,
) {
  require stand_ins.has_listed(surveys, entries, spot.is_in_last),
    stand_ins.is_base(spot.base),
    stand_ins.is_tail(tail),
    not tail.is_empty()
  claim surveys.under(spot, tail) is none or has_place(entries, tail, spot.is_in_last, spot.base)
}

proof fn same_looks(
  stand_ins: StandIns,
  surveys: Surveys,
  entries: Map<Names, List<(Place, Entry)>>,
  tail: [NameId],
  other: [NameId],
  looks: [Look],
) {
  require stand_ins.are_in_surveys(surveys, entries),
    stand_ins.has_listed(surveys, entries, false),
    stand_ins.has_listed(surveys, entries, true)
  require entries.get(tail) is some(own) and are_looks(own, looks)
  require entries.get(other) is some(its) and are_looks(its, looks)
  claim stand_ins.are_alike(surveys, tail, other)

  (own, its) = (entries.get(tail) else [], entries.get(other) else [])
  prove every at in 0..looks.size {
    surveys.under(looks[at].place.spot(), tail) == some(own[at].1)
      and surveys.under(looks[at].place.spot(), other) == some(its[at].1)
  }

  prove every spot: Spot {
    if stand_ins.is_base(spot.base) {
      (surveys.under(spot, tail) is none and surveys.under(spot, other) is none)
        or any at in 0..looks.size { looks[at].place.spot() == spot }
    }
  } by {
    is_found(stand_ins, surveys, entries, tail, spot)
    is_found(stand_ins, surveys, entries, other, spot)
  }
}

proof fn is_kept(
  stand_ins: StandIns,
  surveys: Surveys,
  survey: Survey,
  thin: Survey,
  paths: Paths,
  base: [NameId],
  tail: [NameId],
) {
  require stand_ins.thin_out(surveys.paths, survey, thin),
    by_names.is_numbered(surveys.paths, survey),
    paths.extends(surveys.paths)
  require stand_ins.is_base(base), stand_ins.is_tail(tail), not stand_ins.by_tail.has(tail)
  claim in_survey(paths, thin, base + tail) == in_survey(surveys.paths, survey, base + tail)

  survey_stays(surveys.paths, paths, thin, base + tail)
}

proof fn mirror_at_first(
  stand_ins: StandIns,
  surveys: Surveys,
  thin_first: Survey,
  thin: View,
  whole: View,
) {
  require stand_ins.fit(surveys),
    stand_ins.thin_out(surveys.paths, surveys.first, thin_first),
    surveys.number(thin),
    surveys.number(whole)
  require thin.tree.holds(thin_first), whole.tree.holds(surveys.first)
  claim stand_ins.mirror(surveys, thin, whole)

  prove every route: Route, rest: Route {
    if stand_ins.is_base(route.names) and stand_ins.is_tail(rest.names) {
      stand_ins.mirror_at(surveys, thin, whole, route.names, rest.names)
    }
  } by {
    (base, tail, other) = (route.names, rest.names, stand_ins.followed(rest.names))
    is_kept(stand_ins, surveys, surveys.first, thin_first, thin.paths, base, other)
    survey_stays(surveys.paths, whole.paths, surveys.first, base + tail)
    prove stand_ins.came_from(surveys, tail, thin.at(base + other), whole.at(base + tail), Spot {
      is_in_last: false,
      base,
    })
  }
}

// Whether each `-` and each `create` is a file of its own, as it is in all that's read.
pub spec fn has_separate_files(first: Survey, log: [Change]) -> Bool {
  (every change in log {
    if change.action is :create(entry, _) { entry.inode is :created(_) }
  })
    and every path, entry in first {
      entry.inode is :known(_)
        or (entry.inode is :listed(_)
          and every other, also in first { also != entry or other == path })
    }
}

// Whether a file with no known inode that's at a path with a tail has no other name, and can't be
// taken for one that's created.
spec fn StandIns.is_alone(self, whole: View, one: [NameId], other: [NameId]) -> Bool {
  opaque
  entry = whole.at(one) else return true
  @is_base(one)
    or entry.inode is :known(_)
    or (entry.inode is :listed(_) and (one == other or whole.at(other) != some(entry)))
}

spec fn StandIns.are_alone(self, whole: View) -> Bool {
  opaque
  every one: Route, other: Route { @is_alone(whole, one.names, other.names) }
}

proof fn is_alone(stand_ins: StandIns, whole: View, one: [NameId], other: [NameId]) {
  require stand_ins.are_alone(whole)
  claim stand_ins.is_alone(whole, one, other)

  prove stand_ins.is_alone(whole, Route { names: one }.names, Route { names: other }.names)
}

proof fn moves_apart(
  stand_ins: StandIns,
  action: Action,
  one: [NameId],
  other: [NameId],
  names: [NameId],
  also: [NameId],
) {
  require stand_ins.is_base(one), stand_ins.is_base(other), not stand_ins.is_base(names)
  require action is not :exchange(_, _) or not one.is_prefix_of(other)
  claim if source(action, one, other, names) is some(from) {
    not stand_ins.is_base(from)
      and (names == also or source(action, one, other, also) != some(from))
  }
}

proof fn still_alone(
  stand_ins: StandIns,
  surveys: Surveys,
  whole: View,
  action: Action,
  after: View,
) {
  require stand_ins.are_alone(whole),
    surveys.number(whole),
    stand_ins.can_name(surveys.paths, action)
  require linux.allows(whole.paths, whole.tree, action), whole.steps_to(action, after)
  require if action is :create(entry, _) { entry.inode is :created(_) }
  claim stand_ins.are_alone(after)

  (one_end, other_end) = action.ends()
  (one, other) = (whole.paths.names_of(one_end), whole.paths.names_of(other_end))
  keeps_names(surveys.paths, whole.paths, one_end)
  keeps_names(surveys.paths, whole.paths, other_end)
  within_by_names(whole.paths, other_end, one_end)
  prove every route: Route, also: Route { stand_ins.is_alone(after, route.names, also.names) } by {
    step_leaves(whole, action, after, route.names)
    step_leaves(whole, action, after, also.names)
    if does_nothing(whole.tree, action) {
      // The tree is as it was.
      is_alone(stand_ins, whole, route.names, also.names)
    } else if not stand_ins.is_base(route.names) {
      moves_apart(stand_ins, action, one, other, route.names, also.names)
      if source(action, one, other, route.names) is some(from) {
        is_alone(stand_ins, whole, from, source(action, one, other, also.names) else from)
      }
    }
  }
}

// Whether what a tree holds at a path is what a survey found there.
spec fn agrees(held: Entry?, found: Entry?) -> Bool {
  held?.kind == found?.kind
    and (held?.inode.number() is none
      or found?.inode.number() is none
      or held?.inode == found?.inode)
}

proof fn agrees_at_last(
  stand_ins: StandIns,
  surveys: Surveys,
  thin_last: Survey,
  thin: View,
  whole: View,
  path: PathId,
) {
  require stand_ins.fit(surveys),
    stand_ins.thin_out(surveys.paths, surveys.last, thin_last),
    surveys.number(thin),
    surveys.number(whole)
  require stand_ins.mirror(surveys, thin, whole), thin.tree.matches(thin_last), path != top
  claim agrees(whole.tree.entry(path), surveys.last.get(path))

  if whole.paths.is_numbered(path) {
    names = whole.paths.names_of(path)
    at = stand_ins.base_size(names)
    (base, tail, other) = (names[..at], names[at..], stand_ins.followed(names[at..]))
    spot = Spot { is_in_last: true, base }
    names_lead_back(whole.paths, path)
    prove base + tail == names
    survey_stays(surveys.paths, whole.paths, surveys.last, names)
    is_kept(stand_ins, surveys, surveys.last, thin_last, thin.paths, base, other)
    (followed, own) = (thin.at(base + other), whole.at(names))
    prove own == whole.tree.entry(path) and surveys.under(spot, tail) == surveys.last.get(path)
    prove agrees(followed, surveys.under(spot, other))
    mirror_holds(stand_ins, surveys, thin, whole, base, tail)
    are_alike(stand_ins, surveys, tail, spot, spot)
    prove every origin: Spot {
      if stand_ins.came_from(surveys, tail, followed, own, origin) {
        agrees(own, surveys.under(spot, tail))
      }
    } by {
      are_alike(stand_ins, surveys, tail, origin, spot)
    }
  }
}

proof fn matches_at_last(
  stand_ins: StandIns,
  surveys: Surveys,
  thin_last: Survey,
  thin: View,
  whole: View,
) {
  require stand_ins.fit(surveys),
    stand_ins.thin_out(surveys.paths, surveys.last, thin_last),
    surveys.number(thin),
    surveys.number(whole)
  require stand_ins.mirror(surveys, thin, whole),
    thin.tree.matches(thin_last),
    stand_ins.are_alone(whole)
  claim whole.tree.matches(surveys.last)

  prove every path: PathId {
    if path != top { agrees(whole.tree.entry(path), surveys.last.get(path)) }
  } by {
    agrees_at_last(stand_ins, surveys, thin_last, thin, whole, path)
  }

  prove every one: PathId, other: PathId {
    if surveys.last.has(one)
        and surveys.last.has(other)
        and one != top
        and other != top
        and one != other
        and whole.tree.entry(one) is some(entry)
        and entry.inode is not :known(_)
        and whole.tree.entry(other) == some(entry) {
      thin.tree.entry(one) == some(entry) and thin_last.get(one) == surveys.last.get(one)
    }
  } by {
    keeps_names(surveys.paths, whole.paths, one)
    names_lead_back(whole.paths, one)
    names_lead_back(whole.paths, other)
    is_alone(stand_ins, whole, whole.paths.names_of(one), whole.paths.names_of(other))
    same_at_base(stand_ins, surveys, thin, whole, one)
  }
}

// Whether the two replays begin with the thin survey and the whole one, and the second makes the
// same changes for as long as it goes on.
spec fn StandIns.are_paired(
  self,
  surveys: Surveys,
  log: [Change],
  thin_first: Survey,
  thin: Replay,
  paths: Paths,
  whole: Replay,
) -> Bool {
  @fit(surveys)
    and (every change in log { @can_name(surveys.paths, change.action) })
    and @thin_out(surveys.paths, surveys.first, thin_first)
    and thin.is_right(thin_first, log)
    and paths.extends(thin.paths)
    and paths.extends(surveys.paths)
    and whole.is_right(surveys.first, log)
    and whole.paths.extends(surveys.paths)
    and whole.changes.is_prefix_of(thin.changes)
}

proof fn mirror_throughout(
  stand_ins: StandIns,
  surveys: Surveys,
  log: [Change],
  thin_first: Survey,
  thin: Replay,
  paths: Paths,
  whole: Replay,
  count: Int,
) {
  require stand_ins.are_paired(surveys, log, thin_first, thin, paths, whole),
    0 <= count <= whole.changes.size
  decreases count
  claim surveys.number(view_of(thin, paths, count))
    and surveys.number(view_of(whole, whole.paths, count))
  claim stand_ins.mirror(surveys, view_of(thin, paths, count), view_of(whole, whole.paths, count))
  claim if has_separate_files(surveys.first, log) {
    stand_ins.are_alone(view_of(whole, whole.paths, count))
  }

  (thin_now, now) = (view_of(thin, paths, count), view_of(whole, whole.paths, count))
  stays_sound(thin, thin_first, log, paths, count)
  stays_sound(whole, surveys.first, log, whole.paths, count)
  if count == 0 {
    mirror_at_first(stand_ins, surveys, thin_first, thin_now, now)
    if has_separate_files(surveys.first, log) {
      prove every one: Route, other: Route { stand_ins.is_alone(now, one.names, other.names) }
    }
  } else {
    (thin_before, before) =
      (view_of(thin, paths, count - 1), view_of(whole, whole.paths, count - 1))
    mirror_throughout(stand_ins, surveys, log, thin_first, thin, paths, whole, count - 1)

    // Both replays make the same change.
    takes_step(thin, thin_first, log, paths, count - 1)
    takes_step(whole, surveys.first, log, whole.paths, count - 1)
    action = log[whole.changes[count - 1]].action
    still_mirror(stand_ins, surveys, thin_before, before, action, thin_now, now)
    if has_separate_files(surveys.first, log) {
      still_alone(stand_ins, surveys, before, action, now)
    }
  }
}

// An order that explains the thin surveys explains the whole ones.
pub proof fn explains_all(
  stand_ins: StandIns,
  earlier: Paths,
  first: Survey,
  log: [Change],
  last: Survey,
  thin_first: Survey,
  thin_last: Survey,
  thin: Replay,
  paths: Paths,
) {
  require stand_ins.suit(earlier, first, log.map(change => change.action), last)
  require stand_ins.thin_out(earlier, first, thin_first),
    stand_ins.thin_out(earlier, last, thin_last)
  require thin.explains(thin_first, log, thin_last),
    paths.extends(thin.paths),
    paths.extends(earlier)
  require has_separate_files(first, log)
  claim is_explained_by(thin.changes, paths, first, log, last)

  surveys = Surveys { paths: earlier, first, last }

  prove every whole: Replay {
    if whole.is_right(first, log)
        and whole.paths.extends(paths)
        and whole.changes.is_prefix_of(thin.changes) {
      whole.can_finish(thin.changes, log, last)
    }
  } by {
    count = whole.changes.size
    (thin_now, now) = (view_of(thin, paths, count), view_of(whole, whole.paths, count))
    mirror_throughout(stand_ins, surveys, log, thin_first, thin, paths, whole, count)
    if count < thin.changes.size {
      takes_step(thin, thin_first, log, paths, count)
      is_allowed(stand_ins, surveys, thin_now, now, log[thin.changes[count]].action)
    } else {
      matches_at_last(stand_ins, surveys, thin_last, thin_now, now)
    }
  }
}

pub spec fn StandIns.path_for(self, paths: Paths, path: PathId) -> PathId {
  names = paths.names_of(path)
  at = @base_size(names)
  other = @by_tail.get(names[at..]) else return path
  paths.path_of(names[..at] + other) else path
}

// At each point in the log, a path has what its stand-in has, and it only changes if that does too.
pub proof fn stand_in_is_alike(
  stand_ins: StandIns,
  surveys: Surveys,
  log: [Change],
  thin_first: Survey,
  thin: Replay,
  paths: Paths,
  whole: Replay,
  count: Int,
  path: PathId,
) {
  require stand_ins.are_paired(surveys, log, thin_first, thin, paths, whole),
    0 <= count <= whole.changes.size,
    paths.is_entry(path)

  spec (names, stand_in) = (paths.names_of(path), stand_ins.path_for(paths, path))
  spec (own, followed) =
    (view_of(whole, whole.paths, count).at(names), view_of(thin, paths, count).tree.entry(stand_in))
  claim own?.kind == followed?.kind
    or (own is none and stand_in == path and stand_ins.is_left_out(paths, path))
  claim if count > 0 and view_of(whole, whole.paths, count - 1).at(names) != own {
    view_of(thin, paths, count - 1).tree.entry(stand_in) != followed
  }

  at = stand_ins.base_size(names)
  (base, tail, other) = (names[..at], names[at..], stand_ins.followed(names[at..]))
  (thin_now, now) = (view_of(thin, paths, count), view_of(whole, whole.paths, count))
  names_lead_back(paths, path)
  prove base + tail == names
  mirror_throughout(stand_ins, surveys, log, thin_first, thin, paths, whole, count)
  same_kind(stand_ins, surveys, thin_now, now, base, tail)
  if count > 0 {
    (thin_before, before) =
      (view_of(thin, paths, count - 1), view_of(whole, whole.paths, count - 1))
    mirror_throughout(stand_ins, surveys, log, thin_first, thin, paths, whole, count - 1)
    same_kind(stand_ins, surveys, thin_before, before, base, tail)
    mirror_holds(stand_ins, surveys, thin_before, before, base, tail)
    mirror_holds(stand_ins, surveys, thin_now, now, base, tail)
    prove every origin: Spot, also: Spot {
      if stand_ins.came_from(surveys, tail, thin_now.at(base + other), before.at(names), origin)
          and stand_ins.came_from(surveys, tail, thin_now.at(base + other), own, also) {
        before.at(names) == own
      }
    } by {
      are_alike(stand_ins, surveys, tail, origin, also)
      are_alike(stand_ins, surveys, tail, also, origin)
    }
  }
}

// If the log leaves a path alone then it does its stand-in too, which begins as the same kind.
pub proof fn is_left_alone_too(
  stand_ins: StandIns,
  earlier: Paths,
  first: Survey,
  log: [Change],
  last: Survey,
  thin_first: Survey,
  paths: Paths,
  path: PathId,
) {
  require stand_ins.suit(earlier, first, log.map(change => change.action), last)
  require stand_ins.thin_out(earlier, first, thin_first), paths.extends(earlier)

  spec stand_in = stand_ins.path_for(paths, path)
  claim thin_first.get(stand_in)?.kind == first.get(path)?.kind
  claim every change in log {
    linux.concerns(paths, change.action, path) or not linux.concerns(paths, change.action, stand_in)
  }

  surveys = Surveys { paths: earlier, first, last }
  names = paths.names_of(path)
  at = stand_ins.base_size(names)
  (base, tail) = (names[..at], names[at..])
  if stand_ins.by_tail.get(tail) is some(other) {
    spot = Spot { is_in_last: false, base }
    prove base + tail == names and paths.is_entry(path)
    names_lead_back(paths, path)
    are_alike(stand_ins, surveys, tail, spot, spot)
    survey_stays(earlier, paths, first, names)
    is_kept(stand_ins, surveys, first, thin_first, paths, base, other)
    prove every index, change in log {
      linux.concerns(paths, change.action, path)
        or not linux.concerns(paths, change.action, stand_in)
    } by {
      if stand_in != path {
        is_within_too(
          stand_ins,
          earlier,
          paths,
          base,
          tail,
          other,
          path,
          stand_in,
          change.action.ends().0,
        )
        is_within_too(
          stand_ins,
          earlier,
          paths,
          base,
          tail,
          other,
          path,
          stand_in,
          change.action.ends().1,
        )
      }
    }
  }
}

proof fn is_within_too(
  stand_ins: StandIns,
  earlier: Paths,
  paths: Paths,
  base: [NameId],
  tail: [NameId],
  other: [NameId],
  path: PathId,
  stand_in: PathId,
  folder: PathId,
) {
  require paths.extends(earlier),
    earlier.is_numbered(folder),
    stand_ins.is_base(earlier.names_of(folder))
  require paths.path_of(base + tail) == some(path), paths.path_of(base + other) == some(stand_in)
  require stand_ins.is_tail(other), not other.is_empty()
  claim paths.is_within(path, folder) or not paths.is_within(stand_in, folder)

  keeps_names(earlier, paths, folder)
  within_by_names(paths, path, folder)
  within_by_names(paths, stand_in, folder)
}
