#!/bin/sh
# Runs test/film.py on up to half an hour of six stereo tracks, which needs 7 GB of disk.
# PROGRAM has to be the built program's absolute path.
set -eu
film=$(cd "$(dirname "$0")/../test" && pwd)/film.py
folder=$(mktemp -d)
trap 'rm -rf "$folder"' EXIT

# Its stems loop, so which of them an excerpt shows is different at each length.
for minutes in 5 10 15 20 25 30; do
  mkdir "$folder/film"
  (cd "$folder/film" && "$film" "$minutes")
  rm -r "$folder/film"
done
