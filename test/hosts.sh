#!/bin/sh
# Builds the library for Go, and runs the tests of the Go package and its caller, and README.md's
# example.
set -e

stet build consolidation.stet --lib c -o go/lib
project=$PWD
cd go
go vet ./...
go test -count=1 ./...

# Prints README.md's first block of code in this language.
first_block() {
  awk -v start='```'"$1" '$0 == start { on = 1; next } on && $0 == "```" { exit } on' "$project/README.md"
}

example=$(mktemp -d)
trap 'rm -rf "$example"' EXIT
cd "$example"
go mod init example
go mod edit -require consolidation@v0.0.0 -replace consolidation="$project/go"
first_block go > main.go
go run . > printed
first_block text | diff - printed
