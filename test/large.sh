#!/bin/sh
# Runs each command on far more settings than most people have. It runs in an empty folder.
set -eu

export HOME="$PWD/home"
list="$HOME/settings/adopt.list"
mkdir -p "$HOME/settings"
echo 'adopt .config' > "$list"

# There are 10,000 files in 200 folders, and one large file.
for app in $(seq 200); do
  folder="$HOME/.config/app$app"
  mkdir -p "$folder/plugins"
  echo "token $app" > "$folder/token"
  for file in $(seq 49); do echo "$app $file" > "$folder/plugins/$file"; done
done
head -c 100000000 /dev/urandom > "$HOME/.config/dictionary"
cp -R "$HOME/.config" before

run() {
  start=$(date +%s)
  "$PROGRAM" "$@" > out
  echo "$* took $(($(date +%s) - start)) s"
  diff -r before "$HOME/.config"
}

run plan
run apply
[ -L "$HOME/.config" ]

for app in $(seq 200); do echo "local .config/app$app/token"; done >> "$list"
run apply
[ -z "$(find "$HOME/settings" -name token)" ]

# The shell passes each file as a path of its own.
"$PROGRAM" release --dry-run "$HOME"/.config/*/plugins/* > out
[ "$(grep -c '^restore' out)" = 9800 ]

run release .config
[ -z "$(find "$HOME" -type l)" ]
