#include "lib/consolidation_rt.c"
#include "lib/consolidation_try.c"
