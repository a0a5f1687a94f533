// These tests run the real main on a simulated network, disk and clock.
import tasks
import server/scenarios {
  checkpoint, close, power_loss, read_file, run_command, set_disk_fault, start, start_command, wait,
  write_bytes, write_file,
}
import ./samples { image, with_zeros }
import ./scenes/helpers {
  answer, Blanks, block_at, blocks_in, call_in, expect_no_repeats, give, output_file, record_of,
  send, status, token, tries, with_piece, with_server,
}

with scenarios

// ## The volunteer's program

fn client_arguments(volunteer: Str) -> Text {
  "TOKEN={token(volunteer)} --server 127.0.0.1:8090 --image copy"
}

fn run_client(volunteer: Str, contents: Str, options: Str = "") -> scenarios.CommandResult {
  write_file("copy", contents)
  run_command("{client_arguments(volunteer)} {options}", program: "volunteer")
}

// Starts ann's program, and has it call the test, on the connection named "tunnel".
fn call_tunnel(contents: Str) -> scenarios.HostProcess {
  scenarios.listen_at("tunnel", 7_400)
  write_file("copy", contents)
  start_command(client_arguments("ann").replace("8090", "7400"), program: "volunteer")
}

test "the volunteer's program gives what it's asked for, and prints its record" {
  with_server(() => {
    expect run_client("ann", "aaXXccddeeffgghhi").stdout == """
      1 of 3 pieces are verified.
      Your blocks: 4 good, 0 bad, 4 not judged yet.
      Please call again once others have, in case more is needed.

      """

    expect run_client("bob", "YYbbYYYYYYYYYYYYiij", "--bytes 1-4 --bytes 16-99").stdout
      == "3 of 3 pieces are verified.\nYour blocks: 3 good, 0 bad, 0 not judged yet.\n"
    expect output_file("image") == image
  })
}

test "the volunteer's program corrects its copy, but only if it's given --again" {
  with_piece(() => {
    _ = run_client("ann", "XXXXXXXX")
    expect run_client("ann", "aabbccdd").stdout.starts_with("0 of 1 pieces are verified.")
    expect run_client("ann", "aabbccdd", "--again").stdout
      == "1 of 1 pieces are verified.\nYour blocks: 4 good, 0 bad, 0 not judged yet.\n"
  })
}

test "the volunteer's program offers a block that two ranges cover between them" {
  with_server(() => {
    _ = run_client("ann", image, "--bytes 0-4 --bytes 5-18")
    expect output_file("holes.txt") == ""
  })
}

test "the volunteer's program doesn't offer blocks that are past the end of its file" {
  with_server(() => {
    program = call_tunnel("aabbc")
    expect write_bytes("tunnel", "", 1s).bytes().starts_with("HELLO")
    expect send("tunnel", "RELEASE 19 8 2") == "HAVE 0 1"
    close("tunnel")
    expect program.wait_for_exit(1s) == 1
  })
}

test "the volunteer's program sends no bytes for a blank, but does for a block with some zeros" {
  with_server(() => {
    program = call_tunnel(with_zeros("..b.."))
    expect write_bytes("tunnel", "", 1s).bytes().starts_with("HELLO")
    expect send("tunnel", "RELEASE 5 8 2") == "HAVE 0 2" and send("tunnel", "OK") == "NEXT"
    expect send("tunnel", "WANT 0 1 2") == with_zeros("BLANK 0\nBLOCK 1\nb.BLANK 2")
    close("tunnel")
    expect program.wait_for_exit(1s) == 1
  })
}

type Mishap = bad_spot | cut_short

test "the volunteer's program leaves out a block that it can't read, so its owner isn't blamed" {
  (mishap, unread, sent) = each((Mishap.bad_spot, 0, "1-3"), (Mishap.cut_short, 3, "0-2"))
  with_piece(() => {
    // While bob has the blocks reserved, the program offers all four and then has to wait.
    call_in("bob", "aabbccdd")
    expect send("bob", "NEXT") == "WANT 0 1 2 3"
    write_file("copy", "aabbccdd")
    program = start_command(client_arguments("ann"), program: "volunteer")
    wait(2s)
    match mishap {
      :bad_spot => Disk.read_at.answer_next(:failed(:other))
      :cut_short => write_file("copy", "aabbccd")
    }

    expect send("bob", "LACK 0\nLACK 1\nLACK 2\nLACK 3") == "SAVED 0"
    expect program.wait_for_exit(10s) == 0

    // Zeros in its place would make the piece fail, and then count as a gap.
    expect output_file("holes.txt") == "piece 0 bytes 0-7 missing {unread}\n"
    expect give("cy", "aabbccdd") == ["WANT {unread}", "DONE"]
    expect record_of("ann") == "good 3 {sent}; bad 0; unjudged 0; gaps 0"
  })
}

test "the volunteer's program can read the longest request" {
  // The last 256 blocks have numbers of seven digits.
  sizes = "size {1 << 20}\npiece-size 1024\nblock-size 1\n"
  with_server(manifest_text: sizes + "{"0".repeat(64)}\n".repeat(1_024), () => {
    result = run_client("ann", "x".repeat(1 << 20), "--bytes {(1 << 20) - 256}-{1 << 20}")
    expect result.stdout.contains("0 good, 0 bad, 256 not judged")
  })
}

test "the volunteer's program refuses a folder, and anything whose size is 0" {
  path = each("/dev/null", "disc", "empty")
  with_server(() => {
    write_file("disc/image", image)
    write_file("empty", "")
    result = run_command(client_arguments("ann").replace("copy", path), program: "volunteer")
    expect result.exit_code == 1 and result.stdout == "" and result.stderr.contains(path)
  })
}

// Plays a tunnel that takes all of the program's blocks at once, and passes them on to the server
// over `delay`. Returns the program's exit code.
fn give_through_tunnel(delay: Duration) -> Int? {
  program = call_tunnel("aabbccdd")
  var sent = write_bytes("tunnel", "", 1s).bytes()
  while not sent.is_empty() {
    if sent.starts_with("BLOCK") {
      for byte in sent[..sent.size - 1] {
        _ = write_bytes("ann", [byte], 0s)
        wait(delay / (sent.size - 1))
      }

      sent = copy sent[sent.size - 1..]
    }

    sent = write_bytes("tunnel", write_bytes("ann", sent, 1s).bytes(), 2s).bytes()
  }

  program.wait_for_exit(1s)
}

test "the volunteer's program waits for its blocks to get through a slow tunnel" {
  with_server(() => {
    expect give_through_tunnel(210s) == 0
    expect output_file("image") == "aabbccdd..........."
  })
}

test "the volunteer's program never gives up on a request that the server would still take" {
  limit = talk.options.request_read_timeout else panic("the server has a limit")
  delay = (limit - 1s) / each(1, 2, 10)
  with_server(() => { expect give_through_tunnel(delay) == 0 })
}

test "the volunteer's program fails if its blocks weren't saved" {
  with_server(() => {
    write_file("copy", image)
    set_disk_fault(:full)
    result = run_command(client_arguments("ann"), program: "volunteer")
    expect result.exit_code == 1 and result.stderr.contains("ERR down")
  })
}

test "the volunteer's program fails if it's turned away" {
  with_server(() => {
    result = run_client("mallory", image)
    expect result.exit_code == 1 and result.stderr.contains("ERR denied")
  })
}

// ## Failures

// With no `replay`, the test runs many times, each with a different fault inside `simulate`: a
// crash, a power loss, a full disk or a failed sync, at each write and sync in turn.
fn repair_under_faults(replay: Str = "") {
  with_server(() => {
    _ = give("ann", "aaXXccdd")
    call_in("bob", "aabbYYdd")
    request = send("bob", "NEXT")
    since = checkpoint()
    reply = simulate(replay: replay, () => {
      confirmation = answer("bob", request, "aabbYYdd")
      wait(3s)  // The piece is checked and written out in this time.
      confirmation
    })

    // Only a try that was cut off before its failure was saved may be repeated.
    failures = tries(since).filter(line => line.ends_with("failed"))
    repeats = failures.size - Set.of(failures).size
    restarts = since.output().count("listening on")
    expect repeats <= restarts

    power_loss()
    if read_file("data/out/holes.txt") is some(holes) and not holes.contains("piece 0") {
      expect read_file("data/out/image")?.starts_with("aabbccdd") == true
    }

    start([])
    holes = output_file("holes.txt")
    close("bob")
    if status("bob") == "STATUS 1 3 3 1 0" {
      expect output_file("image") == "aabbccdd..........." and not holes.contains("piece 0")
    } else {
      expect reply != "SAVED 4" and status("bob") == "STATUS 0 3 0 0 0"
    }
  })
}

test "whatever fails, confirmed blocks are kept and the output is never wrong" {
  set_time_limit(120s)
  repair_under_faults()
}

// The fourth sync inside `simulate` is the image's.
test "a failed sync of the image doesn't leave a hole that isn't listed" {
  repair_under_faults("error(Disk.sync_yielding, 4, failed(other)), restart(after_failed_sync, 1)")
}

test "a failure that can't be saved yet isn't tried again meanwhile" {
  with_server(() => {
    call_in("ann", "aaXXccdd")
    request = send("ann", "NEXT")
    since = checkpoint()

    // The disk fills while the blocks are being synced, so the next write is the first to fail.
    set_disk_fault(:slow(1s))
    (reply, _) = tasks.all(
      () => answer("ann", request, "aaXXccdd"),
      () => {
        wait(500ms)
        set_disk_fault(:full)
      },
    )
    expect reply == "SAVED 4"
    wait(1m)
    set_disk_fault(:ok)
    expect since.was_logged("can't save a try")
    expect output_file("holes.txt").starts_with("piece 0 bytes 0-7 failed 1\n")
    expect tries(since).size == 1
  })
}

// ## Against the truth

type Fate = intact | absent | shared_damage | own_damage

fn damage(fates: [Fate], mark: Str) -> Text {
  blocks = List.filled_by(fates.size, block => match fates[block] {
    :intact => "{block_at(image, block)}"
    :absent => "__"
    :shared_damage => "XX"
    :own_damage => "{mark}{mark}"
  })

  blocks.join("")
}

// Three volunteers can make at most 81 combinations of four blocks, so the limit isn't reached.
test "a piece is recovered exactly when each block survives somewhere, and blame is fair" (
  fates: [[Fate; 4]; 3],
) {
  names = ["ann", "bob", "cy"]
  with_server(max_tries: 81, () => {
    since = checkpoint()
    var asked = List.filled(3, List<Int>())
    for _round in 0..2 {
      for at, name in names {
        asked[at] += blocks_in(give(name, damage(fates[at], "{at}")))
      }
    }

    survives = [0, 1, 2, 3].all(block => fates.any(held => held[block] is :intact))
    expect output_file("image")[..8] == if survives { "aabbccdd" } else { "........" }
    expect_no_repeats(since)
    for at, name in names {
      intact = asked[at].count(block => fates[at][block] is :intact)
      expect status(name)
        == if survives {
          "STATUS 1 3 {intact} {asked[at].size - intact} 0"
        } else {
          "STATUS 0 3 0 0 {asked[at].size}"
        }
    }
  })
}

// What a volunteer's file has for one block, in one call.
type Holding = right | zeros | wrong | nothing

// The truth, three wrong copies and a blank make at most 625 combinations, so the limit isn't
// reached.
test "with blanks and copies that change, a piece is recovered and judged as a plain model says" (
  is_zero: [Bool; 4],
  rounds: [[[Holding; 4]; 3]; 3],
  says_again: [[Bool; 3]; 3],
  blanks: Blanks,
) {
  names = ["ann", "bob", "cy"]
  truth = List.filled_by(4, block => if is_zero[block] { ".." } else { "{block_at(image, block)}" })

  with_piece(truth.join(""), max_tries: 625, () => {
    since = checkpoint()

    // Each volunteer's latest copy of each block, and whether anyone has ever sent it right.
    var latest = List.filled(3, List<Text>.filled(4, "")), was_right = List.filled(4, false)
    for round, files in rounds {
      for at, name in names {
        file = List.filled_by(4, block => match files[at][block] {
          :right => copy truth[block]
          :zeros => ".."
          :wrong => "{at}."
          :nothing => "__"
        })

        is_again = says_again[round][at]
        earlier = latest[at].map(bytes => bytes.pad_end(2, '_')).join("")
        was_failing = latest.any(sent => sent.all(bytes => bytes != "")) and was_right.has(false)
        asked = blocks_in(give(name, file.join(""), earlier, is_again, blanks))
        expect Set.of(asked).size == asked.size
        for block in 0..4 {
          if not asked.has(block) { continue }
          expect file[block] != "__" and (is_again or latest[at][block] is "" | "..")
          latest[at][block] = file[block]
          was_right[block] = was_right[block] or file[block] == truth[block]
        }

        // While the piece fails, all that this volunteer could add has been asked for.
        if was_failing and was_right.has(false) {
          for block in 0..4 {
            is_final = not is_again and latest[at][block] is not "" | ".."
            expect file[block] == "__" or asked.has(block) or is_final
          }
        }
      }
    }

    is_recovered = not was_right.has(false)
    expect output_file("holes.txt").is_empty() == is_recovered
    expect_no_repeats(since)
    for at, name in names {
      sent = [0, 1, 2, 3].filter(block => latest[at][block] != "")
      good = sent.count(block => latest[at][block] == truth[block])
      bad = sent.count(block => latest[at][block] == "{at}.")
      expect status(name)
        == if is_recovered { "STATUS 1 1 {good} {bad} 0" } else { "STATUS 0 1 0 0 {sent.size}" }
    }
  })
}
