// Keeps the books for a bounded pool of connections, or of anything else that's worth reusing.

pub module
