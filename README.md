# hardwrap

A Stet package that rejoins text that was broken at a fixed width into paragraphs.
