module consolidation

go 1.22
