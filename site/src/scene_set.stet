// The scenes that a search has seen. Scenes that are alike count once, since they play the same
// even if two cushions have swapped places.
import ./furniture { Piece }
import ./scene { Scene }

// A Set would need a sorted copy of each scene's pieces, and in a page that's most of a search's
// time.
pub type SceneSet { by_fingerprint: Map<u32, List<Scene>>, pub readonly size: Int }

pub fn SceneSet.new() -> SceneSet {
  claim every scene: Scene { not result.has(scene) }

  SceneSet { by_fingerprint: Map(), size: 0 }
}

pub spec fn SceneSet.has(self, scene: Scene) -> Bool {
  opaque

  any _, samples in @by_fingerprint {
    any sample in samples { scene.is_like(sample) }
  }
}

// Returns false if it had a scene like this one already.
pub fn SceneSet.add(edit self, scene: Scene) -> Bool {
  claim every other: Scene {
    @has(other) == ((old self).has(other) or other.is_like(scene))
  }

  claim if result { @size == old @size + 1 } else { (old self).has(scene) and @size == old @size }

  key = fingerprint(scene)
  if @by_fingerprint.get(key) is some(samples) and samples.any(sample => are_alike(scene, sample)) {
    return false
  }

  @by_fingerprint.get_or_insert(key, []).push(scene)
  @size += 1
  true
}

// It's a sum, so the order of the pieces makes no difference.
fn fingerprint(scene: Scene) -> u32 {
  var sum = u32.wrap(scene.child.x * 16 + scene.child.y)
  for piece in scene.room.pieces {
    corner = piece.cells[0]
    scattered = u32.wrap((Int(piece.kind) * 16 + corner.x) * 16 + corner.y) *% 0x9e37_79b1
    sum = sum +% (scattered ^ (scattered >> 15)) *% 0x85eb_ca6b
  }

  sum
}

fn are_alike(a: Scene, b: Scene) -> Bool {
  claim result == a.is_like(b)

  a.child == b.child
    and a.room.size == b.room.size
    and are_among(a.room.pieces, b.room.pieces)
    and are_among(b.room.pieces, a.room.pieces)
}

fn are_among(pieces: [Piece], others: [Piece]) -> Bool {
  claim result == every piece in pieces { others.has(piece) }

  for i, piece in pieces {
    // Most pieces are in the same place in both lists.
    if not (i < others.size and others[i] == piece) and not others.has(piece) { return false }
  }

  true
}

pub proof fn has_all_alike(set: SceneSet, sample: Scene) {
  require set.has(sample)
  claim every scene: Scene {
    if scene.is_like(sample) { set.has(scene) }
  }
}
