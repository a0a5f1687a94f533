// Tries an assembled piece against its checksum. Nothing else can make a Verified.
import sha256
import server/store
import ./manifest { Digest }

// Some blocks matched `checksum`, and `digests` has the SHA-256 of each.
pub type Verified { pub readonly checksum: Digest, pub readonly digests: List<Digest> }

pub Verified is store.Row

pub fn verify(checksum: Digest, blocks: [List<u8>]) -> Verified? {
  // A piece passes exactly when its bytes have the project's checksum.
  claim (result is not none) == (sha256.sha256(blocks.join([])) == checksum)
  claim if result is some(verified) {
    verified.checksum == checksum
      and verified.digests.size == blocks.size
      and every at, block in blocks { verified.digests[at] == sha256.sha256(block) }
  }

  if sha256.sha256(blocks.join([])) != checksum { return none }
  Verified { checksum, digests: blocks.map(block => sha256.sha256(block)) }
}
