#!/bin/sh
# Installs 10,000 files with the built program, kills an upgrade halfway, and races four runs.
set -eu

for version in 1 2; do
  for folder in $(seq 100); do
    mkdir -p "v$version/lib/$folder"
    for file in $(seq 100); do echo "$version $file" > "v$version/lib/$folder/$file"; done
  done
done

mkdir top
"$PROGRAM" install top -b big v1 > /dev/null
test "$("$PROGRAM" list top)" = "big: 10,000 files"

# The first file is replaced long before the last.
"$PROGRAM" install top -b big v2 > /dev/null &
upgrade=$!
until cmp -s v2/lib/1/1 top/lib/1/1 || ! kill -0 "$upgrade"; do sleep 0.01; done
kill -KILL "$upgrade" || true
wait "$upgrade" || true
"$PROGRAM" recover top 2> err
if grep -q undid err; then version=v1; else version=v2; fi
diff -r -x .lodge "$version" top

# Four bundles want one file at once, and just one gets it.
mkdir -p small/bin
echo tool > small/bin/tool
for name in a b c d; do "$PROGRAM" install top -b "$name" small > "$name.out" 2>&1 & done
wait
test "$(cat ./?.out | grep -c ': installed$')" = 1
test "$(cat ./?.out | grep -c 'which belongs to')" = 3

winner=$(sed -n 's/: installed$//p' ./?.out)
"$PROGRAM" remove top big "$winner" > /dev/null
test -z "$(ls -A top)"

# A copy that was made by hand is adopted, and then goes with its bundle.
cp -a v1/. top
test "$("$PROGRAM" leftovers top | tail -n 1)" = "total: 10,000 files"
test "$("$PROGRAM" adopt top -b big v1 | grep -c '^adopted ')" = 10000
diff -r -x .lodge v1 top
test "$("$PROGRAM" leftovers top)" = "total: 0 files"
"$PROGRAM" remove top big > /dev/null
test "$("$PROGRAM" leftovers top | head -n 1)" = "lib/: 0 files"

# Ten thousand versions are accepted at once. A kill among the last moves leaves all or none.
rm -r top
cp -a v1 top
"$PROGRAM" install top -b big v2 > /dev/null
paths=$("$PROGRAM" show top big | sed -n 's/.*: the new version of //p')
"$PROGRAM" accept top $paths > /dev/null &
acceptance=$!
until test -e top/lib/1/1.old || ! kill -0 "$acceptance"; do sleep 0.01; done
kill -KILL "$acceptance" || true
wait "$acceptance" || true
"$PROGRAM" recover top 2> err
if grep -q undid err; then
  diff -r -x .lodge -x '*.new' v1 top
  test "$("$PROGRAM" accept top $paths | grep -c '\.old$')" = 10000
fi
diff -r -x .lodge -x '*.old' v2 top
test "$(cat top/lib/*/*.old | grep -c '^1 ')" = 10000
test "$("$PROGRAM" install top -b big v2)" = "big: up to date"
