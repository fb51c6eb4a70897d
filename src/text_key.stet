// Names one of a finder's texts, so that a Head can tell which it has a copy of.

pub type Part = body | title

// A slot is reused but a serial number isn't, so a new window never has a closed one's key.
pub data TextKey { serial: Int, part: Part }
