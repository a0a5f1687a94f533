// The volunteers' program, calling the real server or a test that plays one.
import server/scenarios {
  close, run_command, set_disk_fault, start_command, wait, write_bytes, write_file,
}
import /src/samples { image, with_zeros }
import /src/talk
import ./helpers { call_in, give, output_file, record_of, send, token, with_piece, with_server }

with scenarios

fn client_arguments(volunteer: Str) -> Text {
  "TOKEN={token(volunteer)} --server 127.0.0.1:8090 --image copy"
}

fn run_client(volunteer: Str, contents: Str, options: Str = "") -> scenarios.CommandResult {
  write_file("copy", contents)
  run_command("{client_arguments(volunteer)} {options}", program: "volunteer")
}

// Starts ann's program, and has it call the test, on the connection named "tunnel".
fn call_tunnel(contents: Str) -> scenarios.HostProcess {
  scenarios.listen_at("tunnel", 7_400)
  write_file("copy", contents)
  start_command(client_arguments("ann").replace("8090", "7400"), program: "volunteer")
}

test "the volunteer's program gives what it's asked for, and prints its record" {
  with_server(() => {
    expect run_client("ann", "aaXXccddeeffgghhi").stdout == """
      1 of 3 pieces are verified.
      Your blocks: 4 good, 0 bad, 4 not judged yet.
      Please call again once others have, in case more is needed.

      """

    expect run_client("bob", "YYbbYYYYYYYYYYYYiij", "--bytes 1-4 --bytes 16-99").stdout
      == "3 of 3 pieces are verified.\nYour blocks: 3 good, 0 bad, 0 not judged yet.\n"
    expect output_file("image") == image
  })
}

test "the volunteer's program corrects its copy, but only if it's given --again" {
  with_piece(() => {
    _ = run_client("ann", "XXXXXXXX")
    expect run_client("ann", "aabbccdd").stdout.starts_with("0 of 1 pieces are verified.")
    expect run_client("ann", "aabbccdd", "--again").stdout
      == "1 of 1 pieces are verified.\nYour blocks: 4 good, 0 bad, 0 not judged yet.\n"
  })
}

test "the volunteer's program offers a block that two ranges cover between them" {
  with_server(() => {
    _ = run_client("ann", image, "--bytes 0-4 --bytes 5-18")
    expect output_file("holes.txt") == ""
  })
}

test "the volunteer's program doesn't offer blocks that are past the end of its file" {
  with_server(() => {
    program = call_tunnel("aabbc")
    expect write_bytes("tunnel", "", 1s).bytes().starts_with("HELLO")
    expect send("tunnel", "RELEASE 19 8 2") == "HAVE 0 1"
    close("tunnel")
    expect program.wait_for_exit(1s) == 1
  })
}

test "the volunteer's program sends no bytes for a blank, but does for a block with some zeros" {
  with_server(() => {
    program = call_tunnel(with_zeros("..b.."))
    expect write_bytes("tunnel", "", 1s).bytes().starts_with("HELLO")
    expect send("tunnel", "RELEASE 5 8 2") == "HAVE 0 2" and send("tunnel", "OK") == "NEXT"
    expect send("tunnel", "WANT 0 1 2") == with_zeros("BLANK 0\nBLOCK 1\nb.BLANK 2")
    close("tunnel")
    expect program.wait_for_exit(1s) == 1
  })
}

type Mishap = bad_spot | cut_short

test "the volunteer's program leaves out a block that it can't read, so its owner isn't blamed" {
  (mishap, unread, sent) = each((Mishap.bad_spot, 0, "1-3"), (Mishap.cut_short, 3, "0-2"))
  with_piece(() => {
    // While bob has the blocks reserved, the program offers all four and then has to wait.
    call_in("bob", "aabbccdd")
    expect send("bob", "NEXT") == "WANT 0 1 2 3"
    write_file("copy", "aabbccdd")
    program = start_command(client_arguments("ann"), program: "volunteer")
    wait(2s)
    match mishap {
      :bad_spot => Disk.read_at.answer_next(:failed(:other))
      :cut_short => write_file("copy", "aabbccd")
    }

    expect send("bob", "LACK 0\nLACK 1\nLACK 2\nLACK 3") == "SAVED 0"
    expect program.wait_for_exit(10s) == 0

    // Zeros in its place would make the piece fail, and then count as a gap.
    expect output_file("holes.txt") == "piece 0 bytes 0-7 missing {unread}\n"
    expect give("cy", "aabbccdd") == ["WANT {unread}", "DONE"]
    expect record_of("ann") == "good 3 {sent}; bad 0; unjudged 0; gaps 0"
  })
}

test "the volunteer's program can read the longest request" {
  // The last 256 blocks have numbers of seven digits.
  sizes = "size {1 << 20}\npiece-size 1024\nblock-size 1\n"
  with_server(manifest_text: sizes + "{"0".repeat(64)}\n".repeat(1_024), () => {
    result = run_client("ann", "x".repeat(1 << 20), "--bytes {(1 << 20) - 256}-{1 << 20}")
    expect result.stdout.contains("0 good, 0 bad, 256 not judged")
  })
}

test "the volunteer's program refuses a folder, and anything whose size is 0" {
  path = each("/dev/null", "disc", "empty")
  with_server(() => {
    write_file("disc/image", image)
    write_file("empty", "")
    result = run_command(client_arguments("ann").replace("copy", path), program: "volunteer")
    expect result.exit_code == 1 and result.stdout == "" and result.stderr.contains(path)
  })
}

// Plays a tunnel that takes all of the program's blocks at once, and passes them on to the server
// over `delay`. Returns the program's exit code.
fn give_through_tunnel(delay: Duration) -> Int? {
  program = call_tunnel("aabbccdd")
  var sent = write_bytes("tunnel", "", 1s).bytes()
  while not sent.is_empty() {
    if sent.starts_with("BLOCK") {
      for byte in sent[..sent.size - 1] {
        _ = write_bytes("ann", [byte], 0s)
        wait(delay / (sent.size - 1))
      }

      sent = copy sent[sent.size - 1..]
    }

    sent = write_bytes("tunnel", write_bytes("ann", sent, 1s).bytes(), 2s).bytes()
  }

  program.wait_for_exit(1s)
}

test "the volunteer's program waits for its blocks to get through a slow tunnel" {
  with_server(() => {
    expect give_through_tunnel(210s) == 0
    expect output_file("image") == "aabbccdd..........."
  })
}

test "the volunteer's program never gives up on a request that the server would still take" {
  limit = talk.options.request_read_timeout else panic("the server has a limit")
  delay = (limit - 1s) / each(1, 2, 10)
  with_server(() => { expect give_through_tunnel(delay) == 0 })
}

test "the volunteer's program fails if its blocks weren't saved" {
  with_server(() => {
    write_file("copy", image)
    set_disk_fault(:full)
    result = run_command(client_arguments("ann"), program: "volunteer")
    expect result.exit_code == 1 and result.stderr.contains("ERR down")
  })
}

test "the volunteer's program fails if it's turned away" {
  with_server(() => {
    result = run_client("mallory", image)
    expect result.exit_code == 1 and result.stderr.contains("ERR denied")
  })
}
