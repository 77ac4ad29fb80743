// Why a command can't go on, apart from the failures of the files themselves.

import ./wav

pub type Refusal =
  | bad_track(name: Text, problem: wav.Problem)
  | bad_name(Text)
  | repeated_name(Text)
  | not_an_archive(Text)
  | damaged_catalog(Text)
  | damaged_track(Text)
  | no_mix(archive: Text, name: Text)
  | only_track(archive: Text, name: Text)
  | needed_mix(name: Text, by: List<Text>)
  | draft_archive(Text)

pub fn Refusal.message(self) -> Text {
  claim never panics

  match self {
    :bad_track(name, problem) => "can't pack {name}: {problem.message}"
    :bad_name(path) => "{path} doesn't name a file"
    :repeated_name(name) => "two tracks are named {name}"
    :not_an_archive(name) => "{name} isn't an archive that this version can read"
    :damaged_catalog(name) => "{name} is damaged or incomplete"
    :damaged_track(name) => "the archive is damaged in {name}"
    :no_mix(archive, name) => "{archive} has no mix named {name}"
    :only_track(archive, name) => "{name} is the only track in {archive}"
    :needed_mix(name, by) => "can't drop {name}: it's needed to restore {by.join(", ")}"
    :draft_archive(name) => "{name} is another run's draft, so rename it first"
  }
}
