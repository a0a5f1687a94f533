// Crashes, power cuts and a failing disk.
import tasks
import server/scenarios { checkpoint, close, power_loss, read_file, set_disk_fault, start, wait }
import ./helpers { answer, call_in, give, output_file, send, status, tries, with_server }

with scenarios

// With no `replay`, the test runs many times, each with a different fault inside `simulate`: a
// crash, a power loss, a full disk or a failed sync, at each write and sync in turn.
fn repair_under_faults(replay: Str = "") {
  with_server(() => {
    _ = give("ann", "aaXXccdd")
    call_in("bob", "aabbYYdd")
    request = send("bob", "NEXT")
    since = checkpoint()
    reply = simulate(replay: replay, () => {
      confirmation = answer("bob", request, "aabbYYdd")
      wait(3s)  // The piece is checked and written out in this time.
      confirmation
    })

    // Only a try that was cut off before its failure was saved may be repeated.
    failures = tries(since).filter(line => line.ends_with("failed"))
    repeats = failures.size - Set.of(failures).size
    restarts = since.output().count("listening on")
    expect repeats <= restarts

    power_loss()
    if read_file("data/out/holes.txt") is some(holes) and not holes.contains("piece 0") {
      expect read_file("data/out/image")?.starts_with("aabbccdd") == true
    }

    start([])
    holes = output_file("holes.txt")
    close("bob")
    if status("bob") == "STATUS 1 3 3 1 0" {
      expect output_file("image") == "aabbccdd..........." and not holes.contains("piece 0")
    } else {
      expect reply != "SAVED 4" and status("bob") == "STATUS 0 3 0 0 0"
    }
  })
}

test "whatever fails, confirmed blocks are kept and the output is never wrong" {
  set_time_limit(120s)
  repair_under_faults()
}

// The fourth sync inside `simulate` is the image's.
test "a failed sync of the image doesn't leave a hole that isn't listed" {
  repair_under_faults("error(Disk.sync_yielding, 4, failed(other)), restart(after_failed_sync, 1)")
}

test "a failure that can't be saved yet isn't tried again meanwhile" {
  with_server(() => {
    call_in("ann", "aaXXccdd")
    request = send("ann", "NEXT")
    since = checkpoint()

    // The disk fills while the blocks are being synced, so the next write is the first to fail.
    set_disk_fault(:slow(1s))
    (reply, _) = tasks.all(
      () => answer("ann", request, "aaXXccdd"),
      () => {
        wait(500ms)
        set_disk_fault(:full)
      },
    )
    expect reply == "SAVED 4"
    wait(1m)
    set_disk_fault(:ok)
    expect since.was_logged("can't save a try")
    expect output_file("holes.txt").starts_with("piece 0 bytes 0-7 failed 1\n")
    expect tries(since).size == 1
  })
}
