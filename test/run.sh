#!/bin/sh
# Tries the built program, $PROGRAM, on a real disk. It runs in an empty folder.
set -eu

fail() { echo "$1"; exit 1; }

expect_exit() {
  expected=$1
  shift
  code=0
  "$PROGRAM" "$@" > out 2> err || code=$?
  [ "$code" = "$expected" ] || fail "$*: expected exit code $expected, but got $code: $(cat err)"
}

export HOME="$PWD/home"
list="$HOME/settings/adopt.list"
mkdir -p "$HOME/settings" "$HOME/.config/gh" "$HOME/.config/nvim/lua" "$HOME/.config/app"
echo 'alias l=ls' > "$HOME/.bashrc"
echo 'editor: nvim' > "$HOME/.config/gh/config.yml"
echo 'token: secret' > "$HOME/.config/gh/hosts.yml"
echo 'odd name' > "$HOME/.config/gh/$(printf 'line\nbreak \377')"
echo 'long name' > "$HOME/.config/gh/$(printf '%0255d' 0)"
head -c 300000 /dev/urandom > "$HOME/.config/nvim/lua/spell.bin"
echo 'size = 1' > "$HOME/.config/app/app.conf"
mkfifo "$HOME/.config/app/control"
chmod 750 "$HOME/.bashrc"
touch -t 202001020304 "$HOME/.bashrc"
cp -Rp "$HOME" before
printf 'adopt .bashrc\nadopt .config\nlocal .config/gh/hosts.yml\n' > "$list"

expect_same_bytes() { diff -r -x settings -x control before "$HOME"; }

# A file that a program is writing to is left alone.
exec 3>> "$HOME/.bashrc"
if [ "$(uname)" = Linux ]; then
  expect_exit 3 apply
  grep -q 'is open for writing' err || fail "$(cat err)"
fi
exec 3>&-

expect_exit 0 apply
expect_same_bytes
[ -L "$HOME/.bashrc" ] || fail "a file isn't linked"
[ -L "$HOME/.config/nvim" ] || fail "a safe folder isn't linked whole"
[ ! -L "$HOME/.config/gh" ] || fail "a folder with a token is linked whole"
[ -p "$HOME/.config/app/control" ] || fail "a named pipe was lost"
! grep -rq secret "$HOME/settings" || fail "the token is in the managed folder"

expect_exit 0 release "$HOME/.bashrc" .config
expect_exit 0 apply
expect_same_bytes
[ -z "$(find "$HOME" -type l)" ] || fail "a link is left after the release"
[ "$(cd before && ls -l .bashrc)" = "$(cd "$HOME" && ls -l .bashrc)" ] || fail "a mode or time changed"

# The conditions are met by what this machine calls itself.
echo 'tuned' > "$HOME/.tuning"
echo "variant .tuning here host=$(uname -n | cut -d . -f 1) arch=$(uname -m)" > "$list"
expect_exit 0 apply
[ -f "$HOME/settings/variants/here/.tuning" ] || fail "this machine's variant wasn't chosen"
rm "$HOME/.tuning"

# The managed folder can be on another disk.
if other_disk=$(mktemp -d -p /dev/shm 2> /dev/null); then
  trap 'rm -rf "$other_disk"' EXIT
  echo 'adopt .config/nvim' > "$other_disk/adopt.list"
  expect_exit 0 apply --store "$other_disk"
  [ -L "$HOME/.config/nvim" ] || fail "a folder isn't linked to the other disk"
  expect_same_bytes
fi
