// Package consolidation combines the books of a group of companies into the figures of one business.
package consolidation

// #cgo LDFLAGS: ${SRCDIR}/lib/libconsolidation.a
// #include <stdlib.h>
// #include "library.h"
import "C"

import (
	_ "embed"
	"fmt"
	"runtime"
	"unsafe"
)

// Embedding the archive makes Go's build cache notice when it has been rebuilt.
//
//go:embed lib/libconsolidation.a
var _ string

// Consolidate returns the group's figures, or a *Refusal if the input is incomplete or contradicts
// itself. Companies that disagree with each other aren't an error: see Report.Differences.
//
// It doesn't change or keep the group, and any number of goroutines may call it at once.
func Consolidate(group Group) (*Report, error) {
	// The reason why a call stopped is kept for each thread.
	runtime.LockOSThread()
	defer runtime.UnlockOSThread()

	// All that the call allocates is in this heap, including its result.
	heap := (*C.consolidation_Heap)(C.calloc(1, C.sizeof_consolidation_Heap))
	defer C.free(unsafe.Pointer(heap))
	defer C.consolidation_free_heap(heap)

	var in encoder
	defer in.pinner.Unpin()
	input := in.group(group)
	if in.refusal != nil {
		return nil, in.refusal
	}

	var result C.consolidation_ReportOrRefusal
	if C.consolidation_try_consolidate(heap, &input, &result) != C.consolidation_RETURNED {
		return nil, fmt.Errorf("consolidation stopped: %s", C.GoString(C.consolidation_stopped()))
	}
	payload := unsafe.Pointer(&result.anon0)
	if result.kind == C.consolidation_ReportOrRefusal_failed {
		return nil, decodeRefusal((*C.consolidation_Refusal)(payload))
	}
	return decodeReport((*C.consolidation_Report)(payload)), nil
}
