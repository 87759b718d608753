#!/bin/sh
# Builds the library for C, and runs the programs in hosts/c against it.
set -eu

stet build --lib c upload.stet -o dist/test

compile() {
  name=$1
  shift
  cc -O2 -Wall -Wextra -Werror -iquote dist/test "$@" "hosts/c/$name.c" \
    dist/test/upload_rt.c dist/test/libupload.a -pthread -o "dist/test/$name"
}

compile save_upload
SAVE_UPLOAD=dist/test/save_upload python3 -B -m unittest discover -s hosts/c

compile test_library -fsanitize=address,undefined -fno-sanitize-recover=all
dist/test/test_library

compile test_large
dist/test/test_large
