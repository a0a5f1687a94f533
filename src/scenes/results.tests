// The files in out/, and the reply to STATUS.
import server/scenarios { checkpoint, read_file, remove_file, send_sigterm, start, write_file }
import /src/samples { image, with_zeros }
import ./helpers {
  answer, call_in, give, output_file, send, status, token, volunteers, with_server,
}

with scenarios

// ## The output

test "the image holds only verified pieces, and the rest are listed as holes" {
  with_server(() => {
    expect output_file("image") == ".".repeat(19)

    _ = give("ann", "aaXXccddeeffgghh__j")
    expect output_file("image") == "........eeffgghh..."
    expect output_file("holes.txt") == "piece 0 bytes 0-7 failed 1\npiece 2 bytes 16-18 missing 8\n"

    _ = give("bob", image)
    expect output_file("image") == image and output_file("holes.txt") == ""
  })
}

test "a shutdown brings the output up to date, and doesn't wait for an idle caller" {
  with_server(() => {
    call_in("bob", "")
    _ = give("ann", image)
    since = checkpoint()
    send_sigterm()
    expect since.exit_codes() == [0] and checkpoint().at - since.at < 1_000
    expect read_file("data/out/image") == image and read_file("data/out/holes.txt") == ""
  })
}

test "an image that was moved away or damaged is written again" {
  with_server(() => {
    _ = give("ann", "aabbccdd")
    expect output_file("image") == "aabbccdd..........."
    remove_file("data/out/image")
    _ = give("bob", image)
    expect output_file("image") == image

    send_sigterm()
    write_file("data/out/image", image.upper_ascii())
    start([])
    expect output_file("image") == image
  })
}

test "an image that's swapped for an earlier one doesn't end up with unlisted holes" {
  with_server(() => {
    _ = give("ann", "aabbccdd")
    earlier = with_zeros(output_file("image"))
    _ = give("bob", "________eeffgghh")
    expect output_file("image") == "aabbccddeeffgghh..."

    write_file("data/out/image", earlier)
    _ = give("cy", image)
    expect output_file("holes.txt") == "" and output_file("image") == image
  })
}

type Tampering = removed | cut_short | overwritten | extended
type Sequel = nothing | more_blocks | shutdown

fn tamper_with(name: Str, how: Tampering) {
  path = "data/out/{name}"
  contents = output_file(name)
  match how {
    :removed => remove_file(path)
    :cut_short => write_file(path, contents[..contents.size / 2])
    :overwritten => write_file(path, "X".repeat(contents.size))
    :extended => write_file(path, "{contents}X")
  }
}

test "whatever is done to a file of results, the running server puts it right" {
  name = each("image", "holes.txt", "volunteers.txt")
  (how, sequel) = (each(Tampering.all), each(Sequel.all))
  with_server(() => {
    _ = give("ann", "aabbccdd________iij")
    tamper_with(name, how)
    match sequel {
      :nothing => {}
      :more_blocks => _ = give("ann", image)
      :shutdown => send_sigterm()
    }

    expect [output_file("image"), output_file("holes.txt"), output_file("volunteers.txt")]
      == if sequel is :more_blocks {
        [image, "", "ann good 10 0-9\nann bad 0\nann unjudged 0\nann gaps 0\n"]
      } else {
        [
          "aabbccdd........iij",
          "piece 1 bytes 8-15 missing 4-7\n",
          "ann good 6 0-3,8-9\nann bad 0\nann unjudged 0\nann gaps 0\n",
        ]
      }
  })
}

test "a recovered image isn't wiped when the saved data is older than it" {
  with_server(() => {
    _ = give("ann", "aabbccdd")
    send_sigterm()

    // This is how the folder looks once an earlier backup of the saved data has been restored.
    write_file("data/out/image", image)
    start([])
    expect output_file("image") == image
  })
}

// What a file that the server finds has in the place of one piece.
type Found = right | zeros | damaged

test "a start keeps every right piece, whether it's in the saved data or only in the image" (
  pieces: [(Bool, Found); 3],
  file_size: u8,
) {
  var sent = "", file = "", expected = ""
  size = file_size % 32
  for number, (is_saved, found) in pieces {
    truth = image[8 * number..min(8 * number + 8, image.size)]
    zeros = ".".repeat(truth.size)
    sent.add(if is_saved { "{truth}" } else { "_".repeat(truth.size) })
    file.add(match found {
      :right => "{truth}"
      :zeros => with_zeros(zeros)
      :damaged => "X{truth[1..]}"
    })

    is_in_file = found is :right and file.size <= size
    expected.add(if is_saved or is_in_file { truth } else { zeros })
  }

  with_server(() => {
    _ = give("ann", sent)
    holes = output_file("holes.txt")
    send_sigterm()
    write_file("data/out/image", file.pad_end(size, 'X')[..size])
    start([])
    expect output_file("image") == expected and output_file("holes.txt") == holes
  })
}

// ## The record

test "blame waits for a verified piece, and falls only on the blocks that differ" {
  with_server(() => {
    _ = give("bob", "aaXXccddeeffgghhXXj")
    expect status("bob") == "STATUS 1 3 4 0 6"
    expect output_file("volunteers.txt")
      == "bob good 4 4-7\nbob bad 0\nbob unjudged 6 0-3,8-9\nbob gaps 0\n"

    _ = give("ann", "aabbccYY")
    expect status("ann") == "STATUS 2 3 3 1 0" and status("cy") == "STATUS 2 3 0 0 0"
    expect output_file("volunteers.txt") == """
      ann good 3 0-2
      ann bad 1 3
      ann unjudged 0
      ann gaps 0
      bob good 7 0,2-7
      bob bad 1 1
      bob unjudged 2 8-9
      bob gaps 0

      """
  })
}

test "blocks that come after their piece was verified are judged, and alter nothing" {
  with_server(() => {
    call_in("ann", "aabb")
    request = send("ann", "NEXT")
    _ = give("bob", image)
    expect output_file("image") == image

    expect answer("ann", request, "aaXX") == "SAVED 2"
    expect send("ann", "STATUS") == "STATUS 3 3 1 1 0"
    expect output_file("image") == image
  })
}

test "a volunteer whose token is removed is turned away, but its blocks and its record stay" {
  with_server(() => {
    _ = give("ann", "aaXXccdd")
    start([volunteers(["bob"])])
    expect send("ann", "HELLO {token("ann")}") == "ERR denied"
    expect give("bob", "__bb") == ["WANT 1", "NONE"]
    expect output_file("image") == "aabbccdd..........."
    expect output_file("volunteers.txt").starts_with("ann good 3 0,2-3\nann bad 1 1\n")
  })
}
