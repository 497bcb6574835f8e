// Keeps a hash of a tree as it changes, by which the search sees that two orders have met.
import splitmix
import ./paths { PathId }
import ./survey { Entry }

// A 128-bit hash of what a tree holds, whatever the actions that led to it. It can only be compared
// with one that the same tree had at another time.
pub type Fingerprint = (u64, u64)

// The names that one file has now.
data Names { count: Int, hash: Fingerprint }

// Files whose inodes aren't known hash alike, since all that can tell them apart is which names
// they share. That's hashed separately.
pub type Digest {
  pub readonly fingerprint: Fingerprint = (0, 0),
  // These are random, since anyone who knew them could solve for two trees with one fingerprint.
  seeds: (u64, u64),
  linked: Map<Entry, Names> = Map(),  // each such file that has ever had a second name
}

pub fn Digest.new() -> Digest { Digest { seeds: (random_seed(), random_seed()) } }

fn random_seed() -> u64 { u64(Random.below(Int.max_value())) }

// The entry comes to the path, or leaves it.
pub fn Digest.note(edit self, path: PathId, entry: Entry, arrives: Bool) {
  hashed = @hash_of(path, entry)
  @fingerprint = xor(@fingerprint, hashed)
  before = @linked.get(entry) else return
  count = if arrives { before.count + 1 } else { before.count - 1 }
  after = Names { count, hash: xor(before.hash, hashed) }
  @fingerprint = xor(@fingerprint, xor(before.share(), after.share()))
  @linked[entry] = after
}

// This has to come before each link to the entry that's at the path.
pub fn Digest.expect_link(edit self, path: PathId, entry: Entry) {
  if entry.inode is :known(_) or @linked.has(entry) { return }
  @linked[entry] = Names { count: 1, hash: @hash_of(path, entry) }
}

// What it adds to the fingerprint that these names are one file's.
fn Names.share(self) -> Fingerprint {
  if @count < 2 { return (0, 0) }
  (splitmix.mix(@hash.0), splitmix.mix(@hash.1))
}

fn Digest.hash_of(self, path: PathId, entry: Entry) -> Fingerprint {
  (hash(@seeds.0, path, entry), hash(@seeds.1, path, entry))
}

fn hash(seed: u64, path: PathId, entry: Entry) -> u64 {
  inode = entry.inode.number()
  var state = splitmix.mix(seed)
  for word in [
    u64(Int(path)),
    u64(Int(entry.kind)),
    if inode is none { 0 } else { 1 },
    inode else 0,
  ] {
    state = splitmix.mix(state ^ word)
  }

  state
}

fn xor(one: Fingerprint, other: Fingerprint) -> Fingerprint { (one.0 ^ other.0, one.1 ^ other.1) }
