#!/bin/sh
# `stet prove` saves a file in proofs/found/ for each proof that took a long search. A program that
# imports the package doesn't get those files, and its own search may give up. So give such a proof
# the steps that it needs, and then run slow/importer.sh.
#
# Run `stet prove --thorough` first. It removes the files that are no longer needed, whereas a plain
# `stet prove` may save an old proof from the cache.

status=0
for file in proofs/found/*.found; do
  [ -e "$file" ] || continue
  name=${file##*/}
  echo "the proof of ${name%-*} takes a long search, which an importer may not finish" >&2
  status=1
done

exit $status
