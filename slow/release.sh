#!/bin/sh
# Releases an untimed and a timed site that each rely on the package for a form of 100 fields. Run it
# from the project's top.
exec sh test/release.sh longest
