// The command line.

import cli
import io
import system
import ./pack
import ./refusal { Refusal }
import ./show
import ./unpack { Archive }

// Packs a film's stems and mixes into one archive, without loss.
type Command =
  | pack(Pack)  // pack WAV files into a new archive
  | unpack(archive: cli.File, folder: cli.File)  // restore an archive's files into a folder
  | show(archive: cli.File, Show)  // say what each track costs, and how each mix was made

data Pack {
  out: cli.File,          // the archive to create
  stems: List<cli.File>,  // a separate track, such as the dialogue. Give one for each
  mixes: List<cli.File>,
} where stems.size + mixes.size > 0, "there are no tracks to pack"

data Show {
  ramps: Bool,  // list every ramp too
}

Command is cli.Cli
Show is cli.Cli

Pack is cli.Cli {
  out as "-o --out ARCHIVE", stems as "-s --stem STEM", mixes as "MIX"
}

fn run(command: Command) {
  match command {
    :pack(options) => {
      var tracks = List<pack.Opened>()
      for stem in options.stems {
        tracks.push(pack.open_track(stem.path(), stem.text(), :stem))
      }

      for mix in options.mixes { tracks.push(pack.open_track(mix.path(), mix.text(), :mix)) }
      pack.pack(tracks, options.out.path())
    }
    :unpack(archive, folder) => Archive.open(archive.path()).unpack(folder.path())
    :show(archive, options) => show.show(Archive.open(archive.path()), options.ramps)
  }
}

fn main() -> u8 {
  command = cli.read<Command>("stempack") catch e { return cli.report(e) }
  run(command) catch e {
    message = match e {
      Refusal(refusal) => refusal.message()
      io.Error(error) => error.unquoted()
    }

    return io.report(1, "stempack: {system.unquoted_line(message)}")
  }

  0
}
