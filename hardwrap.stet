// Rejoins text that was broken at a fixed width into paragraphs.

pub module
