#!/bin/sh
# Tests the output and exit codes of the built program, $PROGRAM. It runs in an empty folder.
set -eu

# Runs a command, saves what it prints in the files out and err, and checks its exit code.
expect_exit() {
  expected_code=$1
  shift
  code=0
  "$@" > out 2> err || code=$?
  if [ "$code" != "$expected_code" ]; then
    echo "$*: expected exit code $expected_code, but got $code: $(cat err)"
    exit 1
  fi
}

expect_text() {
  grep -qF -- "$2" "$1" || { echo "expected '$2' in $1, but got: $(cat "$1")"; exit 1; }
}

cat > in.xmp <<'XML'
<RDF xmlns="http://www.w3.org/1999/02/22-rdf-syntax-ns#">
  <Description xmlns:d="http://purl.org/dc/elements/1.1/" d:format="image/tiff"/>
</RDF>
XML
expect_exit 0 "$PROGRAM" in.xmp
expect_text out '<dc:format>image/tiff</dc:format>'

cp out canonical.xmp
expect_exit 0 "$PROGRAM" < canonical.xmp
cmp canonical.xmp out

# The input may be a pipe with a name, or what a script has left of its standard input.
mkfifo pipe
timeout 60 cp in.xmp pipe &
expect_exit 0 "$PROGRAM" pipe
cmp canonical.xmp out
{ echo heading; cat in.xmp; } > headed
{ read -r _; expect_exit 0 "$PROGRAM"; } < headed
cmp canonical.xmp out

expect_exit 0 "$PROGRAM" in.xmp -o saved.xmp
cmp canonical.xmp saved.xmp
cp in.xmp in-place.xmp
expect_exit 0 "$PROGRAM" --output in-place.xmp in-place.xmp
cmp canonical.xmp in-place.xmp

# Many runs may rewrite one file at once, and none takes another's save for an edit.
cp in.xmp in-place.xmp
for _ in $(seq 20); do "$PROGRAM" in-place.xmp -o in-place.xmp || echo failed & done > out
wait
test ! -s out
cmp canonical.xmp in-place.xmp

# A descriptor may be saved over another file, whether it's a pipe or a file with no name.
cat in.xmp | "$PROGRAM" /dev/fd/3 -o saved.xmp 3<&0
cmp canonical.xmp saved.xmp
cp in.xmp unnamed
{ rm unnamed; "$PROGRAM" /dev/fd/3 -o saved.xmp; } 3< unnamed
cmp canonical.xmp saved.xmp

# The output may be a stream, which is written and not replaced.
for stream in /dev/stdout /dev/fd/3; do
  cat in.xmp | "$PROGRAM" /dev/stdin -o "$stream" 3>&1 | cmp canonical.xmp -
done

sed 's/d:format/format/' in.xmp > bad.xmp
expect_exit 1 "$PROGRAM" bad.xmp
expect_text err 'xmpnorm: bad.xmp:2:59: format has no namespace'
test ! -s out

expect_exit 2 "$PROGRAM" missing
expect_text err 'no such file or folder'

if [ -w /dev/full ]; then
  expect_exit 3 sh -c '"$PROGRAM" in.xmp > /dev/full'
  expect_text err "couldn't write the result"
fi

expect_exit 0 "$PROGRAM" --help
expect_text out usage

# Two editors' files for one portrait have the same form, which has that form too.
examples=$(dirname "$0")/../examples
for name in studio catalog canonical; do
  expect_exit 0 "$PROGRAM" - < "$examples/$name.xmp"
  cmp "$examples/canonical.xmp" out
done
