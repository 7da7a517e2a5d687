// Remembers which layouts the run has copied, so that they can be told from anything else that's
// found in the `--save-as` file.
import sha256

pub data Fingerprint { size: Size, digest: [u8; 32] }

pub fn Fingerprint.of(layout: [u8]) -> Fingerprint {
  claim result.size == layout.size and result.digest == sha256.sha256(layout)

  Fingerprint { size: layout.size, digest: sha256.sha256(layout) }
}

pub shared port Copied = Fingerprints { add, has, largest_size }

pub type Fingerprints { all: Set<Fingerprint> = Set(), largest: Size = 0 }

pub fn Fingerprints.new() -> Fingerprints {
  claim result.all.is_empty()

  Fingerprints {}
}

pub fn Fingerprints.add(edit self, layout: Fingerprint) {
  claim every other: Fingerprint { @has(other) == ((old self).has(other) or other == layout) }

  @all.add(layout)
  @largest = max(@largest, layout.size)
}

pub fn Fingerprints.has(self, layout: Fingerprint) -> Bool { @all.has(layout) }
pub fn Fingerprints.largest_size(self) -> Size { @largest }
