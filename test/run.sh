#!/bin/sh
# Tries the built program, $PROGRAM, on a real disk. It runs in an empty folder.
set -eu

export HOME="$PWD/home"
mkdir -p "$HOME/settings"
echo 'adopt .bashrc' > "$HOME/settings/adopt.list"
"$PROGRAM" plan
