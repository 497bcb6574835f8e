// Attacks the hash by which the search takes two trees for the same, by way of the real main.
import server/scenarios
import ./changes
import ./digest { Fingerprint }
import ./inputs { copies }
import ./main { checked, headlines, with_tree }
import ./paths { Paths }
import ./report
import ./survey
import ./tree { Tree }

// Three folders, one of which has a file for each inode.
fn files_in(folder: Str, inodes: [u64]) -> Text {
  "folder - a\nfolder - b\nfolder - c\n"
    + List.filled_by(inodes.size, n => "file {inodes[n]} {folder}/{n}\n").join("")
}

const swaps = "1 2 exchange a b\n1 2 exchange b c"

fn seen_in_b(count: Size) -> Text {
  "begin 5\n5 a\n5 b\n5 c\n" + copies(count, "5 b/N") + "end 6"
}

// One order of the swaps leaves a's files in b, and the other in c. The final tree has them in c.
fn expect_wrong_folder_is_blamed(inodes: [u64]) {
  with_tree(() => {
    count = inodes.size
    result = checked(files_in("a", inodes), swaps, seen_in_b(count), files_in("c", inodes))
    expect headlines(result).last()
      == some("not legitimate: {count} omissions, {count} phantoms, 0 repeats")
  })
}

test "an order that the final tree rules out doesn't excuse a walker" with scenarios {
  // These make the two orders' trees hash alike, under the seeds 1 and 2.
  bits = "01010001101101100110100100001101101000000100110101111010100110000001"
    + "01010000011011010000100011000011011000100110011011111011001000000000"
  expect_wrong_folder_is_blamed(List.filled_by(bits.size, n => u64(2 * n) + u64(bits[n] - '0')))
}

fn xor(one: Fingerprint, other: Fingerprint) -> Fingerprint { (one.0 ^ other.0, one.1 ^ other.1) }

// Returns which of the vectors add up to the target, by Gaussian elimination, if some do.
fn solve(vectors: [Fingerprint], target: Fingerprint) -> List<Bool> {
  var basis = List<(Fingerprint, List<Bool>)>()
  for at, vector in vectors + [target] {
    var rest = vector, used = List.filled_by(vectors.size, each => each == at)
    for (known, its_parts) in basis {
      if xor(rest, known) > rest { continue }
      rest = xor(rest, known)
      for index, edit part in used { part = part != its_parts[index] }
    }

    if at == vectors.size { return used }
    if rest != (0, 0) { basis.push((rest, used)) }
  }

  panic("the target comes last")
}

// How the fingerprint changes if the nth file is in b and not in c.
fn change_for(edit paths: Paths, n: Int, inode: u64) -> Fingerprint {
  in_b = survey.parse(edit paths, "folder - b\nfolder - c\nfile {inode} b/{n}")
  in_c = survey.parse(edit paths, "folder - b\nfolder - c\nfile {inode} c/{n}")
  xor(Tree.new(paths, in_b).digest.fingerprint, Tree.new(paths, in_c).digest.fingerprint)
}

test "nobody who has the program can choose inodes that make it confuse two orders" (lowest: u32)
    with scenarios {
  set_time_limit(120s)
  var inodes = List.filled_by(140, n => u64(lowest) + u64(2 * n))

  // This numbers the paths as a check does.
  var paths = Paths.new()
  _ = changes.parse(edit paths, swaps)
  _ = report.parse(edit paths, seen_in_b(inodes.size))
  for folder in ["a", "c"] { _ = survey.parse(edit paths, files_in(folder, inodes)) }

  var gap: Fingerprint = (0, 0), if_raised = List<Fingerprint>()
  for n, inode in inodes {
    change = change_for(edit paths, n, inode)
    gap = xor(gap, change)
    if_raised.push(xor(change, change_for(edit paths, n, inode + 1)))
  }

  for n, is_raised in solve(if_raised, gap) {
    if is_raised { inodes[n] += 1 }
  }

  expect_wrong_folder_is_blamed(inodes)
}
