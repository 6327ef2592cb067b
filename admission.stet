// Keeps a storage service's queue within its latency bound, by rejecting the commands that could
// finish too late.

pub module
