// Keeps a hash of a tree as it changes, by which the search sees that two orders have met.
import splitmix
import ./paths { PathId }
import ./survey { Entry, Name }

// A 128-bit hash of what a tree holds, whatever the actions that led to it. It can only be compared
// with one that the same tree had at another time. An entry that has been settled counts as the one
// that the last survey found.
pub type Fingerprint = (u64, u64)

// The names of one file that aren't settled, and one that is, if the last survey gives its inode.
data LinkedFile { count: Int, hash: Fingerprint, settled: Name? = none }

// A point to go back to.
pub data Checkpoint { fingerprint: Fingerprint, replaced: Size }

// Files whose inodes aren't known hash alike, since all that can tell them apart is which names
// they share. That's hashed separately.
pub type Digest {
  pub readonly fingerprint: Fingerprint = (0, 0),
  // These are random, since anyone who knew them could solve for two trees with one fingerprint.
  seeds: (u64, u64),
  linked: Map<Entry, LinkedFile> = Map(),    // each such file that has ever had a second name
  replaced: List<(Entry, LinkedFile)> = [],  // what settling has replaced there, in order
}

pub fn Digest.new() -> Digest { Digest { seeds: (random_seed(), random_seed()) } }

fn random_seed() -> u64 { u64(Random.below(Int.max_value())) }

// The entry comes to the path, or leaves it.
pub fn Digest.note(edit self, path: PathId, entry: Entry, arrives: Bool) {
  hashed = @hash_of(path, entry)
  @fingerprint = xor(@fingerprint, hashed)
  edit file = @linked.get(entry) else return
  share = file.share()
  file.count += if arrives { 1 } else { -1 }
  file.hash = xor(file.hash, hashed)
  @fingerprint = xor(@fingerprint, xor(share, file.share()))
}

// Forgets how the entry differs from what the last survey found, or from another that will do as
// well. No later change may use the path, and it's only settled once.
pub fn Digest.settle(edit self, path: PathId, entry: Entry, found: Entry?) {
  if edit @linked.get(entry) is some(file) {
    @replaced.push((entry, file))
    if file.settled is none and found?.inode.number() is some(inode) {
      share = file.share()
      file.settled = Name { path, inode }
      @fingerprint = xor(@fingerprint, xor(share, file.share()))
    }
  }

  @note(path, entry, false)
  if found is some(other) { @fingerprint = xor(@fingerprint, @hash_of(path, other)) }
}

// Returns a settled name of a linked file, whose inode its other names will have to have.
pub fn Digest.settled_name(self, entry: Entry) -> Name? { (try @linked.get(entry)).settled }

pub fn Digest.has_links(self) -> Bool { not @linked.is_empty() }

pub fn Digest.checkpoint(self) -> Checkpoint {
  Checkpoint { fingerprint: @fingerprint, replaced: @replaced.size }
}

// Takes back the settling since the checkpoint. All else that has happened since has to be undone
// first.
pub fn Digest.unsettle(edit self, checkpoint: Checkpoint) {
  for (entry, file) in reverse @replaced[checkpoint.replaced..] { @linked[entry] = file }
  @replaced.truncate(checkpoint.replaced)
  @fingerprint = checkpoint.fingerprint
}

// This has to come before each link to the entry that's at the path.
pub fn Digest.expect_link(edit self, path: PathId, entry: Entry) {
  if entry.inode is :known(_) or @linked.has(entry) { return }
  @linked[entry] = LinkedFile { count: 1, hash: @hash_of(path, entry) }
}

// What it adds to the fingerprint that these names are one file's, and have to end with some inode.
fn LinkedFile.share(self) -> Fingerprint {
  if @count == 0 or (@count == 1 and @settled is none) { return (0, 0) }
  mixed = (splitmix.mix(@hash.0), splitmix.mix(@hash.1))
  name = @settled else return mixed
  (splitmix.mix(mixed.0 ^ name.inode), splitmix.mix(mixed.1 ^ name.inode))
}

fn Digest.hash_of(self, path: PathId, entry: Entry) -> Fingerprint {
  (hash(@seeds.0, path, entry), hash(@seeds.1, path, entry))
}

fn hash(seed: u64, path: PathId, entry: Entry) -> u64 {
  inode = entry.inode.number()
  var state = splitmix.mix(seed)
  for word in [
    u64(Int(path)),
    u64(Int(entry.kind)),
    if inode is none { 0 } else { 1 },
    inode else 0,
  ] {
    state = splitmix.mix(state ^ word)
  }

  state
}

fn xor(one: Fingerprint, other: Fingerprint) -> Fingerprint { (one.0 ^ other.0, one.1 ^ other.1) }
