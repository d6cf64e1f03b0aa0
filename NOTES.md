# Notes

## Open questions
- **Disappeared since when?** The spec doesn't say. A template counts as gone if it's in the catalog and no line of this log gets its number. So it's listed on every run until it comes back, and not only on the first.
- **May a saved template widen?** The spec only says that it keeps its number. Here its text never changes either, since older record files depend on it. A line that almost fits gets a new, wider template, which is reported as new.
- **What if two templates have equally much fixed text?** The lower number wins, so that a tie never moves a line away from an older template.

## Rules that must always hold
1. I get my log back byte for byte from the catalog and the records, whatever its spacing, line endings or encoding.
2. A saved template keeps its number and its text, so my old records still rebuild with a later catalog.
3. When several templates fit a line, the one with the most fixed text wins.
4. A message that the catalog doesn't fit is reported as new, and a template that no line got is reported as gone. Nothing else is.
5. If the records are damaged, or the catalog is the wrong one, I get an error and not a wrong log.
6. A crash, a mistyped file name or a second run at the same time never costs me my log or my catalog.
