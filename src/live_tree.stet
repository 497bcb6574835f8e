// Makes a plan's changes in a real tree. It goes by open folders, so it follows no symbolic link.
import file_details
import io
import system
import unix
import ./changes { Action }
import ./paths { PathId, Paths }

// Makes the change by one system call, or fails. io.Folder's `remove` and `make_folders` won't do,
// since they succeed if someone else has already done the work, and the log would then be untrue.
pub fn make(tree: io.Folder, paths: Paths, action: Action) {
  match action {
    :create(entry, path) if entry.kind == :folder => tree.with_parent(
      name_of(paths, path),
      (folder, name) => {
        at: system.At = :below(folder.handle.id(), system.raw_name_bytes(name))
        if Fs.mkdir(at, :default) is :failed(reason) { fail reason }
      },
    )
    :create(_, path) => _ = tree.create_new(name_of(paths, path), replacing: none)
    :delete(path) => tree.with_parent(name_of(paths, path), (folder, name) => {
      if FileControl.remove_in(folder.handle, system.raw_name_bytes(name)) is :failed(reason) {
        fail reason
      }
    })
    :rename(from, to) => tree.rename(name_of(paths, from), name_of(paths, to), durable: false)
    :exchange(one, other) => if not tree.swap(
      name_of(paths, one),
      name_of(paths, other),
      durable: false,
    ) {
      fail tree.error(name_of(paths, one), :unsupported)
    }
    :link(from, to) =>
      file_details.make_hard_link_in(tree, name_of(paths, from), name_of(paths, to))
  }
}

fn name_of(paths: Paths, path: PathId) -> Text { system.decode_file_name(paths.bytes(path)) }
