# Notes

## Rules that must always hold
1. Nobody is cast in two roles that share the stage, or that leave too little time to change
   costume. Exactly enough time will do.
2. Partnered roles go only to pairs who have rehearsed together.
3. Nobody dances a role they don't know, and a dancer who is out doesn't dance at all.
4. A plan is complete, and can be printed, only when every role has exactly one dancer.
5. The sheet for the stage door has every change, and nothing that hasn't changed.
6. Short chains are listed first, and no chain is called a dead end if it could be finished.
7. A selection that hasn't been touched is on the first name, and one that has been moved never
   changes dancer by itself.
8. With a line chosen, rules 1 to 6 hold for the scenes still to come. A role with no scene left is
   over, and is never empty, changed, counted or printed. If its dancer is out, the screen says that
   it's over before the sheet is printed.
9. With a line chosen, nobody takes over a role without its whole dressing time before its next
   scene, counting the hold. Exactly enough will do, and whoever keeps a billed role is ready.
10. Changing the hold never loses or alters a choice, so - is refused while a chosen dancer needs
    the whole hold. No list or sheet is shown or printed for any hold but the one on the screen.
11. These slips in a file are never read as a ballet with fewer clashes, more time or no partners:
    a scene that's numbered as `#3`, or named by its roles without listing any; a line that begins
    with the word Act and lists no roles; and rehearsed pairs with no [Partnered roles] heading.
12. Spacing alone never makes one dancer or role into two. Any run of spaces counts as one space,
    and soft hyphens and zero-width spaces (U+200B, U+2060 and U+FEFF) are ignored.

## Other rules
Casting:
- A rehearsal counts for any partnered roles that the pair know. A partner who hasn't rehearsed with
  the replacement gives up that role, which has to be covered like any other.
- A role is on for the whole of each of its scenes.

The screen:
- Those who are out are named in the order that they were marked, on the screen and on the sheet.
- The list of dancers shows the whole evening's casting, even the roles that are over.
- A role's list leaves out the dancer who has just had to give it up. Equal chains are in the order
  of [Dancers], and so are those who are too late.
- A selection that has been moved or opened stays with its dancer, even back on the first row, until
  the list is opened afresh. A key that leaves it where it is, such as Up on the first row, doesn't
  count as moving it. Nor does scrolling the tree, or changing the hold.
- Those who are too late aren't counted as understudies, so their role has "nobody free". If the
  hold that they need would pass 60 minutes, the explanation says so.
- With a line chosen, + and - work on every screen but the running order, and the help line offers
  both, even if one would be refused.
- A name that's only selected or suggested isn't a choice, so - can make it too late. If several
  choices need the whole hold, a refused - names the earliest. That message stays until she opens
  something, goes back or lengthens the hold.
- The lines about roles that are over aren't printed. They scroll with the sheet, and a long one
  wraps. A row of the sheet's table that's too wide is cut with … on the screen, but printed whole.
- The sheet names the chosen line and any hold. With a line chosen, FIRST ON IN is a role's next
  scene.
- The exit code is 0 after p or q, 1 for a bad file, no terminal or a failed print, 2 for a wrong
  command line, and 130 after Ctrl-C.

The file:
- It's refused if a role is in no scene, partnered roles never share one, or a name is repeated in a
  list, since each of those could hide a clash.
- A missing [Partnered roles] heading is reported only if the file has no other mistake.
- A line ends with LF or CR LF. Any other line break inside a line is refused, even in a comment,
  where it could hide the line after it.
- Times need units and are whole seconds, so that 19:30 is never taken for a length. A scene's line
  has one time in brackets, and a second is refused, since either could be meant.
- A role's or a dancer's name can't have a colon, and a role's can't have a comma. A name with & can
  only come second in a pair. A name that has nothing but what rule 12 ignores is missing.
- A name is shown as [Dancers] or [Casting] spells it.
- A scene's name can't have `):`. If an interval's name has a colon, its line has to end with one.
- The digit of a `#3` in the running order may be in any script.
- A line is named by a role if that's its whole name, or a whole part of it between commas, & or the
  word "and". That's a word wherever it has no letter or digit beside it, as in
  `Odette and/or Swan`, and a role such as Lord and Lady counts as one part. The message names the
  first role that's found.
- Act is a word if no letter follows it, so `Acte II (46m)` is an interval. A line such as
  `Act II: Odette, Swan` is refused as a scene with no time, and not as a heading.
