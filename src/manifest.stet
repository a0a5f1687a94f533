// What the project still knows about its release: the sizes, and a checksum for each piece.
import codec
import sha256
import ./layout { Layout }

pub type Digest = [u8; 32]

pub type Manifest { pub readonly layout: Layout, pub readonly checksums: List<Digest> }

pub data BadManifest { reason: Text }

// Reads the format that README.md describes.
pub fn parse(text: Str) -> Manifest fails BadManifest {
  var sizes = Map<Text, Int>(), checksums = List<Digest>()
  for index, line in text.lines() {
    if line.is_blank() or line.starts_with("#") { continue }
    words = line.words().list()
    if words is [name, value] and name is "size" | "piece-size" | "block-size" {
      if sizes.has(name) { fail bad("line {index + 1} repeats {name}") }
      sizes[name] = value.to_int() else fail bad("line {index + 1} needs a number")
    } else {
      // sha256sum prints a file's name after each checksum, so only the first word counts.
      checksum = parse_digest(words[0]) else fail bad("line {index + 1} isn't a size or a SHA-256")
      checksums.push(checksum)
    }
  }

  layout = Layout(
    sizes.get("size") else fail bad("size is missing"),
    sizes.get("piece-size") else fail bad("piece-size is missing"),
    sizes.get("block-size") else fail bad("block-size is missing"),
  ) catch e {
    fail bad(e.reason)
  }

  if checksums.size != layout.piece_count() {
    fail bad("it needs {layout.piece_count()} checksums, and has {checksums.size}")
  }

  Manifest { layout, checksums }
}

fn bad(reason: Str) -> BadManifest { BadManifest { reason } }

fn parse_digest(hex: Str) -> Digest? {
  bytes = try codec.from_hex(hex)
  var digest: Digest = [0; 32]
  if bytes.size != digest.size { return none }
  for at, byte in bytes { digest[at] = byte }
  digest
}

// Returns the digest of a block of zeros, at the first block's size and at the last one's.
pub fn blank_digests(layout: Layout) -> List<Digest> {
  // That covers every block of the image, and nothing but zeros.
  claim every block in 0..layout.block_count() { result.has(zeros_digest(layout, block)) }
  claim every digest in result {
    digest == zeros_digest(layout, 0) or digest == zeros_digest(layout, layout.block_count() - 1)
  }

  blocks: List<Size> = [0, layout.block_count() - 1]
  blocks.map(block => sha256.sha256(List.filled(layout.bytes_of_block(block).size(), u8(0))))
}

pub spec fn zeros_digest(layout: Layout, block: Size) -> Digest {
  size = min(layout.block_size, layout.image_size - block * layout.block_size)
  sha256.sha256_of(range_list(0, size).map(_ => u8(0)))
}

// Differs between two manifests unless they have the same sizes and checksums.
pub fn Manifest.identity(self) -> Digest {
  var hash = sha256.Sha256.new()
  hash.add("{@layout.image_size} {@layout.piece_size} {@layout.block_size}\n")
  for checksum in @checksums { hash.add(checksum) }
  hash.digest()
}
