// Surveys a real tree. The walk goes by open folders, so it follows no link and has no limit on the
// length of a path.
import file_details
import file_trees
import io
import system
import ./paths { PathId, Paths, top }
import ./survey { Entry, Kind, Survey }

// What one pass over the tree found. A folder's time moves with each change to its names.
data Pass { survey: Survey, folder_times: Map<PathId, system.FileTime> }

pub type SurveyError = unreadable(tree: Text, cause: io.Error) | changing(tree: Text)

SurveyError is Shown {
  fn text(self) -> LogLine {
    match self {
      :unreadable(tree, cause) => "can't survey {tree}: {cause}"
      :changing(tree) => "can't survey {tree}: it's still changing"
    }
  }
}

pub fn take_survey(edit paths: Paths, tree: Path) -> Survey {
  survey_folder(edit paths, io.Folder.open_to_read(tree))
}

// One pass over a changing tree may show a state that the tree was never in. So this makes two,
// which have to agree.
pub fn survey_folder(edit paths: Paths, folder: io.Folder) -> Survey {
  claim if succeeds {
    take_pass.calls.size == 2
      and (every take_pass(_, _) returned pass { pass.survey == result })
      and every take_pass(_, _) returned one {
        every take_pass(_, _) returned other { one.folder_times == other.folder_times }
      }
  }

  (first, second) = (take_pass(edit paths, folder), take_pass(edit paths, folder)) catch cause {
    fail SurveyError.unreadable(folder.name, cause)
  }

  if first != second { fail SurveyError.changing(folder.name) }
  second.survey
}

fn take_pass(edit paths: Paths, folder: io.Folder) -> Pass {
  var pass = Pass { survey: Map(), folder_times: Map() }
  pass.folder_times[top] = file_details.metadata_of(folder).changed
  file_trees.walk_in(folder, found => {
    if found.event is :failed(reason) { fail file_trees.error_at(found, reason) }
    if found.event is :found(_) {
      metadata = file_trees.metadata_of(found) else fail file_trees.error_at(found, :changed)
      kind = kind_of(metadata.kind) else fail file_trees.error_at(found, :unsupported)
      path = paths.add(found.relative_path)
      pass.survey[path] = Entry { kind, inode: :known(u64.wrap(metadata.inode)) }
      if kind == :folder { pass.folder_times[path] = metadata.changed }
    }

    :enter
  })

  pass
}

table kind_of(kind: system.FileKind) -> Kind? {
  :file                         => :file
  :folder                       => :folder
  :link                         => :link
  :pipe                         => :pipe
  :socket                       => :socket
  :char_device or :block_device => :device
  :unknown                      => none
}
