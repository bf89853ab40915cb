// Brings interpreter threads to safe stopping places, singly or all together, without waiting for
// those that are blocked in outside calls.

pub module
