// How a log explains the final tree, and so when each path existed.
//
// The search may have followed just one path in place of many. Every answer here is about the path
// that was asked for, so no caller has to know that.
import ./changes { Change }
import ./history { Histories }
import ./linux
import ./paths { PathId, Paths }
import ./replay { Replay, is_explained_by }
import ./search { Settings, TooManyEffects }
import ./stand_ins { StandIns, are_files_separate, explains_all, is_left_alone_too }
import ./survey { Survey }
import ./timeline { Existence, Period, Timeline }
import ./unexplained { Unexplained }
import ./window { Step, Window }

// The histories have only the paths that stand for themselves.
pub type Explanation { pub readonly is_in_order: Bool, stand_ins: StandIns, histories: Histories }

// Finding the stand-ins costs about as much as this many effects for each line.
pub const default_effects_per_line = 8

// If there's no history, this fails with the reason. A log that's in order is followed with
// stand-ins if it has more than `effects_per_line` for each of its lines and the first survey's.
// That only changes the cost.
pub fn explain(
  edit paths: Paths,
  take first: Survey,
  log: [Change],
  last: Survey,
  settings: Settings,
  effects_per_line: Size?,
) -> Explanation {
  // Some order of the whole log leads from the first survey to the last.
  claim if succeeds {
    any replay: Replay {
      (paths.extends(replay.paths) and replay.explains(old first, log, last))
        or (settings.is_in_order and is_explained_by(replay.changes, paths, old first, log, last))
    }
  }

  // A path that no line names, itself or by a folder above it, is always as the first survey has
  // it. And it counts as a file just if it's one there, so `--files-only` can't hide its loss.
  claim if succeeds {
    every path: PathId {
      if every change in log { not linux.concerns(paths, change.action, path) } {
        followed = result.stand_ins.path_for(paths, path)
        every time: Int {
          result.histories.timeline(followed).at(time)
              == (if (old first).has(path) { :certain } else { :impossible })
            and result.histories.has_file(followed, time)
              == ((old first).get(path)?.kind == some(:file))
        }
      }
    }
  }

  // All that `follow` claims holds too, of these surveys or of what suitable stand-ins leave of
  // them.
  claim if succeeds {
    any search.follow(_, from, given, to, _, _) returned found {
      identical(found, result.histories)
        and given == log
        and ((identical(from, old first)
            and identical(to, last)
            and every path: PathId { result.stand_ins.path_for(paths, path) == path })
          or (settings.is_in_order and any earlier: Paths {
            paths.extends(earlier)
              and result.stand_ins.suit(earlier, old first, log.map(change => change.action), last)
              and result.stand_ins.thin_out(earlier, old first, from)
              and result.stand_ins.thin_out(earlier, last, to)
          }))
    }
  }

  is_in_order = settings.is_in_order
  histories = if is_in_order and effects_per_line is some(each) {
    most_effects = each * (first.size + log.size)
    search.follow(edit paths, first, log, last, settings, most_effects) catch TooManyEffects {} {
      return explain_by_stand_ins(edit paths, first, log, last, settings)
    }
  } else {
    follow_to_the_end(edit paths, first, log, last, settings)
  }

  Explanation { is_in_order, stand_ins: StandIns.none(), histories }
}

fn explain_by_stand_ins(
  edit paths: Paths,
  first: Survey,
  log: [Change],
  last: Survey,
  settings: Settings,
) -> Explanation {
  claim if succeeds {
    any replay: Replay { is_explained_by(replay.changes, paths, first, log, last) }
  }

  if not are_files_separate(first, log) { panic("each `-` and each create is read as a new file") }
  spec earlier = paths
  stand_ins = StandIns.new(paths, first, log.map(change => change.action), last)
  (thin_first, thin_last) = (stand_ins.thinned(paths, first), stand_ins.thinned(paths, last))
  spec followed = thin_first
  histories = follow_to_the_end(
    edit paths,
    thin_first,
    log,
    thin_last,
    settings,
  ) catch :differs(few) {
    fail Unexplained.differs(few + stand_ins.more_differences(edit paths, first, last, few))
  }

  prove every replay: Replay {
    if paths.extends(replay.paths) and replay.explains(followed, log, thin_last) {
      is_explained_by(replay.changes, paths, first, log, last)
    }
  } by {
    explains_all(stand_ins, earlier, first, log, last, followed, thin_last, replay, paths)
  }

  prove every path: PathId {
    stand_in = stand_ins.path_for(paths, path)
    followed.get(stand_in)?.kind == first.get(path)?.kind and every change in log {
      linux.concerns(paths, change.action, path)
        or not linux.concerns(paths, change.action, stand_in)
    }
  } by {
    is_left_alone_too(stand_ins, earlier, first, log, last, followed, paths, path)
  }

  Explanation { is_in_order: settings.is_in_order, stand_ins, histories }
}

fn follow_to_the_end(
  edit paths: Paths,
  take first: Survey,
  log: [Change],
  last: Survey,
  settings: Settings,
) -> Histories {
  search.follow(edit paths, first, log, last, settings, none) catch TooManyEffects {} {
    panic("there's no limit on the effects")
  }
}

// Returns when each of the log's changes can have taken effect, in any history.
pub fn Explanation.windows(self, log_size: Size) -> List<Window> { @histories.windows(log_size) }

// Returns the changes that have no effect in some history.
pub fn Explanation.idle_changes(self) -> Set<Size> { @histories.idle_changes() }

pub fn Explanation.timeline(self, paths: Paths, path: PathId) -> Timeline {
  claim result == @histories.timeline(@stand_ins.path_for(paths, path))

  @histories.timeline(@stand_ins.of(paths, path))
}

// Whether the path is a file in every history, at a time when nothing may be touching it.
pub spec fn Explanation.all_have_file(self, paths: Paths, path: PathId, time: Int) -> Bool {
  @histories.having_file(@stand_ins.path_for(paths, path), time) == @histories.sample_size
}

pub fn Explanation.is_there_at_start(self, paths: Paths, path: PathId) -> Bool {
  @histories.is_there_at_start(@stand_ins.of(paths, path))
}

// Returns each step that brings the path or takes it away, in any history.
pub fn Explanation.steps_touching(self, paths: Paths, path: PathId) -> List<Step> {
  @histories.steps_touching(@stand_ins.of(paths, path))
}

// Paths that have equal keys get the same answers, so a cache can share them.
pub type CacheKey { followed: PathId }

pub fn Explanation.cache_key(self, paths: Paths, path: PathId) -> CacheKey {
  CacheKey { followed: @stand_ins.of(paths, path) }
}

// Returns every path that's in a history or in the inputs, and numbers those that have no number.
pub fn Explanation.all_paths(self, edit paths: Paths) -> List<PathId> {
  @stand_ins.number_paths(edit paths, _ => true)
  List.filled_by(paths.count(), index => PathId(index))
}

// How a path stands throughout a period. It's only said to be a file if it's certain.
pub data Standing { existence: Existence, is_file: Bool }

// Returns how each path stands, by its number. Any that's certain is first given one.
pub fn Explanation.standings(self, edit paths: Paths, period: Period) -> List<Standing> {
  claim result.size == paths.count() and every path: PathId {
    if Int(path) < paths.count() {
      (result[Int(path)].existence == :certain)
          == @timeline(paths, path).is_certain_throughout(period)
        and (result[Int(path)].existence == :impossible)
          == @timeline(paths, path).is_impossible_throughout(period)
        and result[Int(path)].is_file
          == (result[Int(path)].existence == :certain and @all_have_file(paths, path, period.begin))
    }
  }

  @stand_ins.number_paths(edit paths, path => @histories.timeline(path).during(period) == :certain)

  // These are worked out once, since one path may stand in for thousands.
  followed = List.filled_by(paths.count(), index => @followed_standing(PathId(index), period))
  List.filled_by(paths.count(), index => followed[Int(@stand_ins.of(paths, PathId(index)))])
}

// Nothing touches a certain path in the period, so it keeps the kind that it begins with.
fn Explanation.followed_standing(self, followed: PathId, period: Period) -> Standing {
  existence = @histories.timeline(followed).during(period)
  Standing {
    existence,
    is_file: existence == :certain and @histories.has_file(followed, period.begin),
  }
}

// Returns what `ask` says of each path's timeline. It isn't asked again for each that shares one.
pub fn Explanation.map_timelines<T: Plain>(
  self,
  paths: Paths,
  wanted: [PathId],
  ask: fn(Timeline) -> T,
) -> List<T> {
  var by_stand_in = Map<PathId, T>()
  wanted.map(path => {
    stand_in = @stand_ins.of(paths, path)
    if stand_in == path { return ask(@histories.timeline(path)) }
    by_stand_in.get_or_insert_by(stand_in, () => ask(@histories.timeline(stand_in)))
  })
}
