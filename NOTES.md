# Notes

## Open questions about the spec
- **What is a "combination of speaker and listeners"?** Here it's grammatical: the speaker's gender,
  and the listeners' number and gender. A mixed group counts as masculine, as in standard Arabic.
  So two parties that call for the same grammar share one variant, whoever is in them.
- **Does anything but the party decide which way a scene goes?** Here a branch can only ask who is
  present or absent, and the player may take any branch that's open. If a game closes a path by a
  quest or an item, the script has to say so with separate scenes, or that path counts as reachable.
- **Is a line said when none of its listeners is there?** Here it is, and it needs wording for
  `nobody`, since a missing line would be worse than a spare one. A writer can prevent that with a
  condition on the line.
- **Should a flag hold up a release?** Here it doesn't, if a variant already covers the new
  combination. The reviewer sees the flag and decides.

## Rules that must always hold
1. In a released chapter, every combination that a player can reach selects exactly one variant.
2. A translator never has to cover a combination that no player can reach.
3. A script change that admits a new combination flags the lines that it affects, in any chapter.
4. A released table never changes or disappears.
5. What's released is the wording that the reviewer saw, for the source text as it is now.
6. Only a game's team sees it, each does only their role's work, and a client never sees a draft.
