#!/bin/sh
# Makes the C library that would be shipped, and runs the programs in hosts/c against it.
set -eu

stet release upload.stet --lib c --no-tests -o dist/test

# The header lists the claims, and mustn't say less for them than README.md does.
grep -q "Claims proved" dist/test/upload.h
if grep -A3 "and not proved" dist/test/upload.h; then exit 1; fi

compile() {
  name=$1
  shift
  cc -O2 -Wall -Wextra -Werror -iquote dist/test "$@" "hosts/c/$name.c" \
    dist/test/upload_rt.c dist/test/libupload.a -pthread -o "dist/test/$name"
}

compile save_upload
LIBRARY=dist/test SAVE_UPLOAD=dist/test/save_upload python3 -B -m unittest discover -s hosts/c

compile test_library -fsanitize=address,undefined -fno-sanitize-recover=all
dist/test/test_library

compile test_large
dist/test/test_large
