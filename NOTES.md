# Notes

## Open questions
- **Is a list item that was itself wrapped rejoined?** SPEC.md leaves lists "as they were", but its
  rule keeps only the break *before* an item. We follow the rule: each item keeps its own line, marker
  and indent, and its wrapped lines are joined to it.
- **Should quoted mail be rejoined?** That would mean removing `>` marks, which are neither whitespace
  nor hyphens, so quoted lines are left alone.

## Rules that must always hold
1. The record of joins gives me back my original text, byte for byte.
2. Nothing is taken from my text but whitespace and line-end hyphens, and nothing is added but a space
   in place of a break.
3. A break stays if the next word would clearly have fit on the line.
4. A break stays if a blank line or a list item follows it.
5. My tables and verse come out as they went in.
6. A split word is spelled the way the rest of my document spells it.
