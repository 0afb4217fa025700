# Notes

## Open questions
- Should `ClaraVoss` be refused beside `Clara Voss`? Rule 16 goes by the ticket's own test of
  spacing, under which a space that's missing, or is only a zero-width one, makes another name. To
  ignore every space would also make Jo Ann and Joann one dancer.

## Rules that must always hold
1. Nobody is cast in two roles that share the stage.
2. Nobody is cast in two roles that leave too little time to change costume.
3. Partnered roles go only to pairs who have rehearsed together.
4. Nobody dances a role they don't know, and a dancer who is out doesn't dance at all.
5. A plan is complete, and can be printed, only when every role has exactly one dancer.
6. The sheet for the stage door has every change, and nothing that hasn't changed.
7. Short chains are listed first, and no chain is called a dead end if it could be finished.
8. A scene that's numbered as `#3`, or named by its roles without listing any, is never read as a
   ballet with fewer clashes.
9. A selection that hasn't been touched is on the first name, and one that has been moved never
   changes dancer by itself.
10. With a line chosen, rules 1 to 7 hold for the scenes still to come. A role with no scene left is
    over, and is never empty, changed, counted or printed.
11. With a line chosen, nobody takes over a role without its whole dressing time before its next
    scene, counting the hold. Exactly enough will do, and whoever keeps a billed role is ready.
12. Changing the hold never loses or alters a choice that has been made. So - is refused while a
    chosen dancer needs the whole hold.
13. No list or sheet is ever shown or printed for any hold but the one on the screen.
14. A line that begins with the word Act, and lists no roles, never adds time to the evening.
15. No role of someone who is out is taken to be over without the screen saying so before printing.
16. Spacing alone never makes one dancer or role into two. Any run of spaces counts as one space,
    and zero-width spaces and soft hyphens are ignored.
17. A file that has rehearsed pairs and no [Partnered roles] heading is never read as a ballet
    without partners.

## Other rules
- A rehearsal counts for any partnered roles that the pair know.
- A partner who hasn't rehearsed with the replacement gives up that role, which has to be covered
  like any other.
- Each role has one dressing time, for getting into its costume from any other, and is on for the
  whole of a scene.
- A replacement keeps every role of theirs that doesn't clash with the new one.
- A costume change that has exactly its time is allowed.
- A chain's length is the number of roles that change dancer. Equal chains are in the order of
  [Dancers]. After them come those still being searched, then dead ends, then those ruled out.
- A key that leaves the selection where it is, such as Up on the first row, doesn't count as moving
  it. Nor does scrolling the tree, or changing the hold.
- A role's list leaves out the dancer who has just had to give it up.
- Changing who is out means going back to the list of dancers, which drops the chain.
- So does changing the line. That list shows the whole evening's casting, even the roles that are
  over.
- Wherever the hold can be changed, the help line offers both + and -, even at 0 or 60, or when a
  choice needs the whole hold.
- If several choices need the whole hold, a refused - names the earliest. That message stays until
  she opens something, goes back or lengthens the hold.
- A name that's only selected or suggested isn't a choice, so - can make it too late.
- With a line chosen, partnered roles need a rehearsed pair only if they still share a scene.
- Those who are too late are in the order of [Dancers], and aren't counted as understudies, so their
  role has "nobody free". If the hold that they need would pass 60 minutes, the explanation says so.
- The sheet is in order of first entrance, from the chosen line if there is one. If whoever is out
  has no role left, it says nothing changes.
- The lines about roles that are over scroll with the sheet, and a long one wraps.
- A file is accepted or refused on the whole evening, whichever line is chosen later.
- The file is refused if a role is in no scene, partnered roles never share one, or a name is
  repeated in a list, since each of those could hide a clash.
- A missing [Partnered roles] heading is reported only if the file has no other mistake.
- A line ends with LF or CR LF. Any other line break inside a line is refused, even in a comment,
  where it could hide the line after it.
- Times need units and are whole seconds, so that 19:30 is never taken for a length.
- A scene's line has one time in brackets. A second is refused, since either could be meant.
- The zero-width spaces are U+200B, U+2060 and U+FEFF. A name that has nothing else is missing.
- A digit after a # in the running order may be in any script.
- In a line with no roles, "and" is a word wherever it has no letter or digit beside it, as in
  `Odette and/or Swan (5m)`. The message names the first role that's found.
- A role such as Lord and Lady counts as one part of a scene's name, so the line
  `Lord and Lady, hunters (5m)` is refused.
- A line such as `Act II: Odette, Swan` is refused as a scene with no time, and not as a heading.
- A scene's name can't have `):`. If an interval's name has a colon, its line has to end with one.
- A role's or a dancer's name can't have a colon, and a role's can't have a comma. A name with &
  can't come first in a pair.
- The exit code is 0 after p or q, 1 for a bad file, no terminal or a failed print, 2 for a wrong
  command line, and 130 after Ctrl-C.
