#!/bin/sh
# Builds the library for Go, and runs the tests of the Go package and its caller.
set -e

stet build consolidation.stet --lib c -o go/lib
cd go
go vet ./...
go test -count=1 ./...
