# safepoints

A coordinator that brings interpreter threads to safe stopping places, singly or all together, without waiting for those that are blocked in outside calls.
