#include "lib/consolidation.h"

// This type's name is also a macro for itself, and cgo rejects such a name if two files use it.
#undef consolidation_Text
