// These tests run the real main on a simulated machine.

import tasks
import server/scenarios {
  CommandResult, check_concurrent, read_file_bytes, run_command, write_file,
}
import ./sounds { chunk, format_chunk, riff, ringing, wav_file }

// Runs the scene on a machine that has two short tracks.
fn with_tool(scene: fn()) {
  scenarios.run(main, autostart: false, () => {
    write_file("a.wav", wav_file(2, [ringing(1, 100, 900.0)]))
    write_file("b.wav", wav_file(3, [ringing(2, 80, 90_000.0), ringing(3, 80, 90_000.0)]))
    scene()
  })
}

fn contents(path: Str) -> List<u8> { read_file_bytes(path) else panic("{path} is missing") }

fn expect_done(command: Str) { expect run_command(command) == CommandResult {} }

fn expect_refusal(command: Str, message: Str) {
  expect run_command(command) == CommandResult { exit_code: 1, stderr: "stempack: {message}\n" }
}

fn expect_round_trip(stems: [Str], mixes: [Str]) {
  expect_done("pack -o film {stems.map(stem => "-s {stem}").join(" ")} {mixes.join(" ")}")
  expect_done("unpack film out")
  for name in stems + mixes { expect contents("out/{name}") == contents(name) }
}

type Width = Int where 1 <= it <= 4
type FewChannels = Int where 1 <= it <= 3
data AnyWav { width: Width, channels: FewChannels, samples: List<u8>, metadata: List<u8> }

fn AnyWav.file(self) -> List<u8> {
  riff([
    chunk("bext", @metadata),
    format_chunk(1, @channels, @width),
    chunk("data", @samples),
    chunk("iXML", @metadata),
  ])
}

test "any WAV files come back byte for byte" (stem: AnyWav, mix: AnyWav) with scenarios {
  with_tool(() => {
    write_file("stem.wav", stem.file())
    write_file("mix.wav", mix.file())
    expect_round_trip(["stem.wav"], ["mix.wav"])
  })
}

test "what can't be packed is refused, and leaves no archive" with scenarios {
  with_tool(() => {
    write_file("notes.txt", "not sound at all")
    write_file("old/a.wav", contents("a.wav"))
    expect_refusal("pack -o film -s x.wav", "x.wav: no such file or folder")
    expect_refusal("pack -o film notes.txt", "can't pack notes.txt: it isn't a WAV file")
    expect_refusal("pack -o film -s a.wav old/a.wav", "two tracks are named a.wav")
    expect_refusal("pack -o film old/", "old/ doesn't name a file")
    expect run_command("pack -o film").exit_code == 2
    expect read_file_bytes("film") is none
  })
}

test "no file is overwritten" with scenarios {
  with_tool(() => {
    original = contents("a.wav")
    expect_refusal("pack -o a.wav b.wav", "a.wav: it already exists")
    expect contents("a.wav") == original

    expect_done("pack -o film -s a.wav b.wav")
    write_file("out/b.wav", "newer work")
    expect_refusal("unpack film out", "out/b.wav: it already exists")
    expect contents("out/b.wav") == "newer work".bytes and read_file_bytes("out/a.wav") is none
  })
}

test "a damaged archive is reported, and gives no wrong sound" (at: u16, bit: u8) with scenarios {
  with_tool(() => {
    expect_done("pack -o film -s a.wav b.wav")
    var damaged = contents("film")
    damaged[Int(at) % damaged.size] ^= u8(1) << (bit % 8)
    write_file("film", damaged)
    expect run_command("unpack film out").exit_code == 1
    expect read_file_bytes("out/b.wav") is none
    if read_file_bytes("out/a.wav") is some(restored) { expect restored == contents("a.wav") }
  })
}

test "each kind of damage has its message" with scenarios {
  with_tool(() => {
    expect_done("pack -o film -s a.wav b.wav")
    whole = contents("film")
    write_file("cut", whole[..200])
    write_file("scratched", concat([whole[..20], "xxxx", whole[24..]]))
    expect_refusal("unpack a.wav out", "a.wav isn't an archive that this version can read")
    expect_refusal("unpack cut out", "cut is damaged or incomplete")
    expect_refusal("unpack scratched out", "the archive is damaged in a.wav")
  })
}

test "of two packs to the same name, one is refused" with scenarios {
  with_tool(() => {
    results = simulate(only: [], () => {
      tasks.map(["a.wav", "b.wav"], name => run_command("pack -o film {name}"))
    })

    expect results.count(result => result.exit_code == 0) == 1
    expect_done("unpack film out")
    expect (read_file_bytes("out/a.wav") is not none) == (results[0].exit_code == 0)
  })
}

test "two unpacks into one folder take turns" with scenarios {
  with_tool(() => {
    write_file("other/a.wav", contents("b.wav"))
    expect_done("pack -o film -s a.wav b.wav")
    expect_done("pack -o other/film other/a.wav")
    check_concurrent("unpack film out", "unpack other/film out")
  })
}

test "whatever fails while packing, no part of an archive is left" with scenarios {
  with_tool(() => {
    expect_done("pack -o whole -s a.wav b.wav")
    result = simulate(() => run_command("pack -o film -s a.wav b.wav"))
    saved = read_file_bytes("film") else []
    expect saved == contents("whole") or (saved.is_empty() and result.exit_code != 0)
  })
}

test "whatever fails while unpacking, each track is whole or absent" with scenarios {
  with_tool(() => {
    expect_done("pack -o film -s a.wav b.wav")
    result = simulate(() => run_command("unpack film out"))
    for name in ["a.wav", "b.wav"] {
      if read_file_bytes("out/{name}") is some(restored) {
        expect restored == contents(name)
      } else {
        expect result.exit_code != 0
      }
    }
  })
}
