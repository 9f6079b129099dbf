// Makes up an election, in the text that ballot_text.stet reads.
//
// Candidates and voters are points on a map of opinions. A voter ranks the nearest candidates
// first, give or take a whim, so neighbors pass ballots to each other as they do in a real count.
import parallel
import random { Rng }

const first_names: List<Text> = [
  "Ada", "Ben", "Cy", "Dee", "Eli", "Flo", "Gus", "Hana", "Ivo", "Jo", "Kit", "Lena", "Mo",
  "Nia", "Omar", "Pia", "Quinn", "Raj", "Sol", "Tess", "Uma", "Vic", "Wen", "Xan", "Yara", "Zed",
]

const blank_chance = 0.002
const stop_chance = 0.2  // After each choice.
const whim = 0.15        // The most that's added to a squared distance. The map is 1 by 1.

// Each batch has its own random numbers, so a seed gives the same ballots on any number of cores.
const batch_size = 4096
const batches_at_once = 16

type Hopeful { name: Text, x: F64, y: F64 }

pub fn write<E>(ballot_count: Int, candidate_count: Size, seed: Int, add: fn([u8]) fails E) {
  require ballot_count >= 0, candidate_count > 0

  var rng = random.new(seed)
  hopefuls = List.filled_by(candidate_count, at => {
    Hopeful { name: name_at(at), x: rng.float(), y: rng.float() }
  })

  add("# These ballots are made up, from seed {seed}.\n")
  add("candidates: {hopefuls.map(hopeful => hopeful.name).join(", ")}\n")

  batch_count = ballot_count.ceil_div(batch_size)
  for first in 0..batch_count by batches_at_once {
    texts = parallel.filled_by(min(batches_at_once, batch_count - first), offset => {
      batch = first + offset
      size = min(batch_size, ballot_count - batch * batch_size)
      var batch_rng = random.stream(seed, batch)
      batch_text(hopefuls, size, edit batch_rng)
    })

    for text in texts { add(text) }
  }
}

fn name_at(position: Size) -> Text {
  (lap, name) = (position / first_names.size, first_names[position % first_names.size])
  if lap == 0 { name } else { "{name} {lap + 1}" }
}

fn batch_text(hopefuls: [Hopeful], ballot_count: Int, edit rng: Rng) -> Text {
  var text = "", dislikes = List.filled(hopefuls.size, 0.0)
  for _ in 0..ballot_count {
    if rng.chance(blank_chance) {
      text.add("1:\n")
      continue
    }

    (x, y) = (rng.float(), rng.float())
    for at, hopeful in hopefuls {
      (across, down) = (hopeful.x - x, hopeful.y - y)
      dislikes[at] = across * across + down * down + whim * rng.float()
    }

    for rank in 1..=hopefuls.size {
      choice = dislikes.find_min_by(dislike => dislike) else panic("there's a candidate")
      dislikes[choice] = F64.infinity()
      text.add(hopefuls[choice].name)
      if rank == hopefuls.size or rng.chance(stop_chance) { break }
      text.add(", ")
    }

    text.push('\n')
  }

  text
}
