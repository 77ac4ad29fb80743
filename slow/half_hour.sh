#!/bin/sh
# Runs test/film.py on half an hour of six stereo tracks, which needs 7 GB of disk.
# PROGRAM has to be the built program's absolute path.
set -eu
film=$(cd "$(dirname "$0")/../test" && pwd)/film.py
folder=$(mktemp -d)
trap 'rm -rf "$folder"' EXIT
cd "$folder"
"$film" 30
