// Generated copies, checked against the true image and a plain model.
import server/scenarios { checkpoint }
import /src/samples { image }
import ./helpers {
  Blanks, block_at, blocks_in, expect_no_repeats, give, output_file, status, with_piece,
  with_server,
}

with scenarios

type Fate = intact | absent | shared_damage | own_damage

fn damage(fates: [Fate], mark: Str) -> Text {
  blocks = List.filled_by(fates.size, block => match fates[block] {
    :intact => "{block_at(image, block)}"
    :absent => "__"
    :shared_damage => "XX"
    :own_damage => "{mark}{mark}"
  })

  blocks.join("")
}

// Three volunteers can make at most 81 combinations of four blocks, so the limit isn't reached.
test "a piece is recovered exactly when each block survives somewhere, and blame is fair" (
  fates: [[Fate; 4]; 3],
) {
  names = ["ann", "bob", "cy"]
  with_server(max_tries: 81, () => {
    since = checkpoint()
    var asked = List.filled(3, List<Int>())
    for _round in 0..2 {
      for at, name in names {
        asked[at] += blocks_in(give(name, damage(fates[at], "{at}")))
      }
    }

    survives = [0, 1, 2, 3].all(block => fates.any(held => held[block] is :intact))
    expect output_file("image")[..8] == if survives { "aabbccdd" } else { "........" }
    expect_no_repeats(since)
    for at, name in names {
      intact = asked[at].count(block => fates[at][block] is :intact)
      expect status(name)
        == if survives {
          "STATUS 1 3 {intact} {asked[at].size - intact} 0"
        } else {
          "STATUS 0 3 0 0 {asked[at].size}"
        }
    }
  })
}

// What a volunteer's file has for one block, in one call.
type Holding = right | zeros | wrong | nothing

// The truth, three wrong copies and a blank make at most 625 combinations, so the limit isn't
// reached.
test "with blanks and copies that change, a piece is recovered and judged as a plain model says" (
  is_zero: [Bool; 4],
  rounds: [[[Holding; 4]; 3]; 3],
  says_again: [[Bool; 3]; 3],
  blanks: Blanks,
) {
  names = ["ann", "bob", "cy"]
  truth = List.filled_by(4, block => if is_zero[block] { ".." } else { "{block_at(image, block)}" })

  with_piece(truth.join(""), max_tries: 625, () => {
    since = checkpoint()

    // Each volunteer's latest copy of each block, and whether anyone has ever sent it right.
    var latest = List.filled(3, List<Text>.filled(4, "")), was_right = List.filled(4, false)
    for round, files in rounds {
      for at, name in names {
        file = List.filled_by(4, block => match files[at][block] {
          :right => copy truth[block]
          :zeros => ".."
          :wrong => "{at}."
          :nothing => "__"
        })

        is_again = says_again[round][at]
        earlier = latest[at].map(bytes => bytes.pad_end(2, '_')).join("")
        was_failing = latest.any(sent => sent.all(bytes => bytes != "")) and was_right.has(false)
        asked = blocks_in(give(name, file.join(""), earlier, is_again, blanks))
        expect Set.of(asked).size == asked.size
        for block in 0..4 {
          if not asked.has(block) { continue }
          expect file[block] != "__" and (is_again or latest[at][block] is "" | "..")
          latest[at][block] = file[block]
          was_right[block] = was_right[block] or file[block] == truth[block]
        }

        // While the piece fails, all that this volunteer could add has been asked for.
        if was_failing and was_right.has(false) {
          for block in 0..4 {
            is_final = not is_again and latest[at][block] is not "" | ".."
            expect file[block] == "__" or asked.has(block) or is_final
          }
        }
      }
    }

    is_recovered = not was_right.has(false)
    expect output_file("holes.txt").is_empty() == is_recovered
    expect_no_repeats(since)
    for at, name in names {
      sent = [0, 1, 2, 3].filter(block => latest[at][block] != "")
      good = sent.count(block => latest[at][block] == truth[block])
      bad = sent.count(block => latest[at][block] == "{at}.")
      expect status(name)
        == if is_recovered { "STATUS 1 1 {good} {bad} 0" } else { "STATUS 0 1 0 0 {sent.size}" }
    }
  })
}
