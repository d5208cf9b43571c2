#!/bin/sh
# Runs the built program, $PROGRAM, on a real disk: modes, links, odd names and open files.
set -eu
umask 022

expect_exit() {
  expected_code=$1
  shift
  code=0
  "$PROGRAM" "$@" > out 2> err || code=$?
  if [ "$code" != "$expected_code" ]; then
    echo "$*: expected exit code $expected_code, but got $code: $(cat err)"
    exit 1
  fi
}

expect_text() {
  grep -qF -- "$2" "$1" || { echo "expected '$2' in $1, but got: $(cat "$1")"; exit 1; }
}

mkdir -p top outside v1/bin v1/etc v1/empty
cp /bin/sleep v1/bin/tool
chmod 4755 v1/bin/tool
ln -s tool v1/bin/alias
ln -s /no/such/python v1/bin/python
echo 1 > v1/etc/conf
echo 1 > "v1/$(printf 'odd\377\nname')"
long=$(printf '%0255d' 0)
echo 1 > "v1/$long"
cp -a v1 v2
echo 2 > v2/etc/conf
echo 2 > "v2/$long"
echo 2 >> v2/bin/tool
ln -sfn ../etc v2/bin/alias

# Modes are kept whatever the umask is, apart from set-user-ID.
(umask 077; expect_exit 0 install top -b a v1)
diff -r --no-dereference -x .lodge v1 top
test "$(stat -c %a top/bin/tool)" = 755

# New folders are limited by the umask.
test "$(stat -c %a top/bin)" = 700

# The real limits let lodge look above the folder that it's given, wherever a link leads.
ln -s top/etc shortcut
expect_exit 1 install shortcut -b b v1
expect_text err "shortcut is inside the shared folder $(pwd -P)/top"

# A file that's open for writing stops the change, and the steps before it are undone.
expect_exit 1 install top -b a v2 3>> top/etc/conf
expect_text err 'etc/conf has just changed, or is open for writing'
diff -r --no-dereference -x .lodge v1 top

# A running program is replaced. A new mode is an edit, and so is an edit that keeps size and time.
top/bin/tool 1 &
chmod 600 top/etc/conf
echo 9 > "top/$long"
touch -r "v1/$long" "top/$long"
expect_exit 0 install top -b a v2
wait
cmp v2/bin/tool top/bin/tool
test "$(readlink top/bin/alias)" = ../etc
test "$(cat top/etc/conf top/etc/conf.new top/0*.new "top/$long" | tr -d '\n')" = 1229

# A link that's put in place of a folder isn't followed.
mv top/bin outside/bin
ln -s ../outside/bin top/bin
expect_exit 1 install top -b a v1
expect_exit 0 remove top a
expect_text out 'kept bin: someone put it in place of a folder'
diff -r --no-dereference v2/bin outside/bin
test "$(ls -A top | tr '\n' ' ')" = "$long bin etc "

# A private folder stays private, and still inherits the set-group-ID bit.
mkdir -p team keys/500 keys/711 keys/750 keys/755
chmod 2775 team
for mode in 500 711 750 755; do chmod "$mode" "keys/$mode"; done
(umask 002; expect_exit 0 install team -b keys keys)
test "$(stat -c %a team/* | tr '\n' ' ')" = "2700 2711 2770 2775 "

# An adoption leaves even the times of what was copied. A set-user-ID bit counts as another mode.
cp -a v1 copy
describe_copy() { (cd copy; stat -c '%n %i %a %y %z' -- * */*); }
describe_copy > before
expect_exit 0 adopt copy -b a v1
describe_copy | cmp - before
expect_text out 'kept bin/tool: only its mode differs'
test "$(grep -ac '^adopted ' out)" = 5

# Names that aren't UTF-8 are in byte order too.
mkdir -p names/staged
for name in 'a\200z1' 'a\303\251z2' 'a\377z3'; do echo 1 > "names/staged/$(printf "$name")"; done
cp -a names/staged names/top
expect_exit 0 leftovers names/top
test "$(sed -n 's/.*z//p' out | tr -d '\n')" = 123
expect_exit 0 adopt names/top -b a names/staged
test "$(sed -n 's/.*z//p' out | tr -d '\n')" = 123

# An acceptance moves the very file, whatever its name or mode. One that's open undoes it all.
mkdir -p taken/staged taken/top
odd=$(printf 'odd\377\nname')
raw=$(printf 'raw\377')
for name in "$odd" "$raw" "$long" -n link; do
  echo new > "taken/staged/$name"
  echo mine > "taken/top/$name"
done
chmod 4700 "taken/top/$odd"
ln -sf nowhere taken/top/link
expect_exit 0 install taken/top -b a taken/staged
mine=$(stat -c '%i %a %y' "taken/top/$odd")
shown=$("$PROGRAM" show taken/top a | sed -n 's/.*the new version of odd/odd/p')
expect_exit 1 accept taken/top link "$shown" "$raw" 3>> "taken/top/$raw"
expect_text err 'has just changed, or is open for writing'
test "$(readlink taken/top/link)" = nowhere
test "$(stat -c '%i %a %y' "taken/top/$odd")" = "$mine"
expect_exit 0 accept taken/top -- "$shown" "$raw" "$long" -n link
test "$(readlink taken/top/link.old)" = nowhere
test "$(stat -c '%i %a %y' "taken/top/$odd.old")" = "$mine"
test "$(cat taken/top/[!l]*.old | grep -c mine)" = 4
diff -r -x .lodge -x '*.old' taken/staged taken/top

mkfifo v1/pipe
expect_exit 1 install top -b a v1
expect_text err "v1/pipe isn't a file"
