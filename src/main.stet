// The command line.

import cli
import io
import system
import ./draft
import ./drop
import ./pack
import ./refusal { Refusal }
import ./show
import ./unpack { Archive }

// No file that's already there is overwritten. Only a draft can be written to, and a draft never
// takes a name that's in use.
claim before Disk.draft(_, _, overwrite, _) { overwrite is :nothing }

claim never uses files except [
  files.read,
  Disk.draft,
  Disk.publish,
  draft.discard,
  Disk.open_to_change,
  io.File.write_at,
  io.File.add,
  io.File.resize,
  io.File.sync,
  io.sync_parent,
  io.Folder.open_or_create,
  io.Folder.lock,
  io.Folder.sync,
]

// Packs a film's stems and mixes into one archive, without loss.
type Command =
  | pack(Pack)  // pack WAV files into a new archive
  | unpack(archive: cli.File, folder: cli.File)  // restore an archive's files into a folder
  | show(archive: cli.File, Show)  // say what each track costs, and how each mix was made
  | cuts(archive: cli.File, mix: Text)  // list the pieces of other tracks that are in a mix
  | drop(archive: cli.File, mix: Text, Drop)  // write a new archive without one mix

data Pack {
  out: cli.File,          // the archive to create
  stems: List<cli.File>,  // a separate track, such as the dialogue. Give one for each
  mixes: List<cli.File>,
} where stems.size + mixes.size > 0, "there are no tracks to pack"

data Show {
  ramps: Bool,  // list every ramp too
}

data Drop {
  out: cli.File,  // the archive to create
}

Command is cli.Cli
Show is cli.Cli
Drop is cli.Cli { out as "-o --out NEW" }

Pack is cli.Cli {
  out as "-o --out ARCHIVE", stems as "-s --stem STEM", mixes as "MIX"
}

fn run(command: Command) {
  match command {
    :pack(options) => {
      var tracks = List<pack.Opened>()
      for stem in options.stems {
        tracks.push(pack.open_track(stem.path(), stem.text(), :stem))
      }

      for mix in options.mixes { tracks.push(pack.open_track(mix.path(), mix.text(), :mix)) }
      pack.pack(tracks, options.out.path())
    }
    :unpack(archive, folder) => Archive.open(archive.path()).unpack(folder.path())
    :show(archive, options) => show.show(Archive.open(archive.path()), options.ramps)
    :cuts(archive, mix) => show.cuts(Archive.open(archive.path()), mix)
    :drop(archive, mix, options) => drop.drop(archive.path(), mix, options.out.path())
  }
}

fn main() -> u8 {
  command = cli.read<Command>("stempack") catch e { return cli.report(e) }
  run(command) catch e {
    message = match e {
      Refusal(refusal) => refusal.message()
      io.Error(error) => error.unquoted()
    }

    return io.report(1, "stempack: {system.unquoted_line(message)}")
  }

  0
}
