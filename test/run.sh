#!/bin/sh
# Runs the README's example with the built program, $PROGRAM. It starts in an empty folder.
set -eu
project=$(dirname "$0")/..
layout=$project/examples/drive.layout
original=$project/examples/drive.bin

cp "$original" edited.bin
printf '\171' | dd of=edited.bin bs=1 seek=24 conv=notrunc 2> /dev/null

code=0
"$PROGRAM" check "$layout" edited.bin > report || code=$?
[ "$code" = 1 ]

"$PROGRAM" repair "$layout" edited.bin --original "$original" -o elsewhere.bin > /dev/null
"$PROGRAM" repair "$layout" edited.bin --original "$original" > report
sed -n '/^    hours_total at 0x20\.\./,/^    Changed fields/s/^    //p' "$project/README.md" | diff - report
cmp edited.bin elsewhere.bin

"$PROGRAM" check "$layout" edited.bin > report
grep -qF 'Wrong fields: 0 of 6.' report

# A second edit needs the first repair's result as its original.
cp edited.bin again.bin
printf '\172' | dd of=again.bin bs=1 seek=24 conv=notrunc 2> /dev/null
code=0
"$PROGRAM" repair "$layout" again.bin --original "$original" 2> report || code=$?
[ "$code" = 1 ]
"$PROGRAM" repair "$layout" again.bin --original edited.bin > report
"$PROGRAM" check "$layout" again.bin > report

# A second run doesn't even replace the file.
ln edited.bin link.bin
"$PROGRAM" repair "$layout" edited.bin --original "$original" > report
grep -qF 'Changed fields: 0 of 6.' report
[ edited.bin -ef link.bin ]
"$PROGRAM" repair "$layout" edited.bin --original "$original" -o edited.bin > report
[ edited.bin -ef link.bin ]

# A private block's new file is private whatever the umask, but a pipe's mode says nothing.
cp edited.bin keys.bin
chmod 600 keys.bin
(umask 0 && "$PROGRAM" repair "$layout" keys.bin -o private.bin > report)
ls -l private.bin | grep -q '^-rw-------'
(umask 0 && cat keys.bin | "$PROGRAM" repair "$layout" /dev/stdin -o public.bin > report)
ls -l public.bin | grep -q '^-rw-rw-rw-'

# The block can't be sent where the report goes, since the two would run together.
code=0
"$PROGRAM" repair "$layout" edited.bin -o /dev/stdout > piped.bin 2> report || code=$?
[ "$code" = 3 ]
[ ! -s piped.bin ]

# A report that can't be printed is an error, whose message says whether the repair was saved.
if [ -w /dev/full ]; then
  for options in "" "-o unreported.bin" "-n" "-n -o unreported.bin"; do
    cp "$original" unreported.bin
    printf '\171' | dd of=unreported.bin bs=1 seek=24 conv=notrunc 2> /dev/null
    code=0
    "$PROGRAM" repair "$layout" unreported.bin --original "$original" $options > /dev/full 2> report || code=$?
    [ "$code" = 3 ]
    case $options in
      -n*)
        grep -q '^reseal: the report was lost' report
        [ "$(cmp -l unreported.bin "$original" | wc -l)" -eq 1 ]
        ;;
      *)
        grep -q '^reseal: the result was saved, but the report was lost' report
        cmp unreported.bin edited.bin
        ;;
    esac
  done
fi

"$PROGRAM" --help | grep -q usage
