// Turns ballots into a tree's bytes, which tree_format.stet describes.
//
// The cores share the limbs, and then each level is put together from the limbs' pieces of it.
import leb128
import parallel
import ./ballots { BallotBox, Digits, Limb }
import ./bits { Writer }
import ./storey { Piece, Storey, array_count }

pub data Built { bytes: List<u8>, node_count: Int }

// Returns `header`, then the tree, and then `bits.spare_bytes` zeros.
pub fn build(take box: BallotBox, header: [u8]) -> Built {
  (cast, digits, candidate_width) = (box.cast, box.digits, bits.width_for(box.symbol_count - 1))
  var jobs = List<Job>()
  for place, limb in take box.into_limbs() { jobs.push(Job { place, limb }) }

  // The largest go first, so that no core is left with one at the end.
  last_place = jobs.size - 1
  jobs.sort_by_int(job => -(job.limb?.size else 0))
  jobs.threaded_each((_, edit job) => {
    limb = job.limb.take() else panic("each job is done once")
    job.pieces = pack_limb(limb, digits, candidate_width, is_last: job.place == last_place)
  })

  jobs.sort_by_int(job => job.place)
  var levels = List<List<Piece>>()
  for job in take jobs {
    for depth, piece in take job.pieces {
      if depth == levels.size { levels.push([]) }
      levels[depth].push(piece)
    }
  }

  var opening = copy header
  leb128.put(edit opening, u64(cast))
  leb128.put(edit opening, u64(levels.size))
  var bounds: List<Int> = [opening.size]
  for pieces in levels { bounds.push(bounds[bounds.size - 1] + level_bytes(pieces)) }
  var bytes = List.filled(bounds[levels.size] + bits.spare_bytes, u8(0))
  bytes[..opening.size].copy_from(opening)
  parallel.parts(edit bytes, bounds, (depth, edit out) => write_level(levels[depth], edit out))
  Built { bytes, node_count: levels.sum(pieces => pieces.sum(piece => piece.size)) }
}

type Job { place: Size, limb: Limb?, pieces: List<Piece> = [] }

fn level_opening(pieces: [Piece]) -> List<u8> {
  var out = List<u8>()
  leb128.put(edit out, u64(pieces.sum(piece => piece.size)))
  out.push(u8(count_width(pieces)))
  out
}

fn count_width(pieces: [Piece]) -> bits.Width {
  bits.width_for(pieces.map(piece => piece.largest_count).max() else panic("a level has a piece"))
}

fn level_bytes(pieces: [Piece]) -> Int {
  var size = level_opening(pieces).size
  for array in 0..array_count {
    size += pieces.sum(piece => piece.arrays()[array].bit_count).ceil_div(8)
  }

  size + (pieces.sum(piece => piece.shared_count) * count_width(pieces)).ceil_div(8)
}

fn write_level(pieces: [Piece], edit out: [u8]) {
  opening = level_opening(pieces)
  out[..opening.size].copy_from(opening)
  var position = 8 * opening.size
  for array in 0..array_count {
    for piece in pieces { piece.arrays()[array].copy_to(edit out, edit position) }
    position = position.round_up(8)
  }

  width = count_width(pieces)
  for piece in pieces {
    var counts = Writer(), at = 0
    while leb128.read(piece.shared_counts, edit at) is some(count) { counts.push(count, width) }
    counts.copy_to(edit out, edit position)
  }
}

fn pack_limb(
  take limb: Limb,
  digits: Digits,
  candidate_width: bits.Width,
  is_last: Bool,
) -> List<Piece> {
  var top = Storey(digits, candidate_width), lower = List<Storey>()
  limb.each_bucket(bucket => {
    var singles = bucket.single_heads[..], latest_head: u64 = 0
    bucket.each_long((head, tail, copies) => {
      if copies > 1 {
        count = singles.partition_point(single => single < head)
        top.add_singles(singles[..count])
        singles = singles[count..]
        top.add(head, copies, is_new_parent: false)
      }

      var is_new = replace(edit latest_head, head) != head
      for at, word in tail {
        if at == lower.size { lower.push(Storey(digits, candidate_width)) }
        is_new = lower[at].add(word, copies, is_new_parent: is_new)
      }
    })

    top.add_singles(singles)
  })

  var pieces = top.finish(has_sibling: not is_last)
  for storey in take lower { pieces.append(storey.finish(has_sibling: false)) }
  pieces
}
