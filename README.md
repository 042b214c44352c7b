# handleheap

A heap of movable blocks that are reached through handles, as a Stet package. SPEC.md describes it.
