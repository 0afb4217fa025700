# Reviews

## 2027-01-09, of 22920de
I found one bug, a search that's far too slow. I saw no wrong label or sheet for a whole and correct
file, and no panic.

### Bug: a list for a ballet of 15 roles is still being searched after nine minutes
**Input.** In bash, this writes rose.txt, in which Aurora is partnered by four princes:

    P='Prince 1, Prince 2, Prince 3, Prince 4'
    G=$(seq -s ', ' -f 'Guard %g' 10)
    cat > rose.txt <<END
    The Sleeping Beauty
    [Casting]
    Aurora: Ada
    $(n=0; for m in Carl Dan Ed Finn; do echo "Prince $((n += 1)): $m"; done)
    $(n=0; for m in Carl Dan Ed Finn Ian Jon Kit Leo Max Ned; do echo "Guard $((n += 1)): $m"; done)
    [Dancers]
    $(for m in Carl Dan Ed Finn Ian Jon Kit Leo Max Ned Gus Hal; do echo "$m: $P, $G"; done)
    Ada: Aurora
    Bea: Aurora
    [Partnered roles]
    $(for n in 1 2 3 4; do echo "Aurora & Prince $n"; done)
    [Rehearsed]
    $(for m in Carl Dan Ed Finn; do echo "Ada & $m"; done)
    Bea & Gus
    Bea & Hal
    [Costume changes]
    5m: Aurora, $P, $G
    [Running order]
    Prologue (25m): $G
    Interval (20m)
    Rose Adagio (8m): Aurora, $P
    END

Run `tmp/main rose.txt`, and press Enter, Down and Enter. That takes Carl out and opens Guard 1.

**The right answer** is "dead end" beside all eleven names, within seconds. The princes share a
scene, so Aurora needs four different men who have rehearsed with her. Without Carl, Ada has three
and Bea has two. Opening Prince 1 instead does show eleven dead ends, in under 0.1 s.

**What it did.** After 9m20s, when I stopped it, nine names still had "12 or more?" and "Still
looking for a way to cover everything". With eight guards and without Max and Ned, it took 36 s.
README.md allows for "an unlucky ballet", but this is a standard scene in a tiny cast, and she has
an hour at most.

It isn't rare. I made 800 random evenings in the shapes of The Nutcracker and The Sleeping Beauty,
with 107 or 120 roles and one to five dancers out. Each had a role with three or four partners. In
21, the first role's list wasn't final after 20 s. I gave eight of those 4 minutes, and none ended.
Seven of the eight had just one dancer out, and six never offered a plan. In one of the others, the
list had "4 changes" on top, so it can also happen when the evening can be saved. With couples in
place of those groups, all 800 lists were final within 20 s.

### For the owner to decide
README.md or NOTES.md names each of these gaps, but they could hurt someone. All use giselle.txt.
1. **A lost scene can leave a role with nobody, as well as hide a clash.** Delete the last line, or
   write it as `# 12 Until dawn (19m): …` or as `Giselle's farewell (19m)`. Mark Alina as out and
   choose the last row of the running order. Giselle counts as over, so the sheet has "Not dancing:
   Alina Moreau" and "Every role is danced as billed". Should a line like the second or third be
   refused? Should the screen say which roles of those who are out it takes to be over?
2. **A second sheet drops the first one's changes and its hold.** From Interval, cover Alina with
   Yuki, Clara, Noor and Elif, which needs a hold of 2m for Clara to dress as Myrtha. Say that Sofia
   drops out in the same interval. Put the four changes under [Casting] as README.md says, mark both
   as out, and choose Interval. Clara now counts as ready, and the sheet has no hold, one row for
   Wili 3, and "Every other role is danced as billed". If it replaces the first at the stage door,
   nobody is named for Giselle, and Clara is 90 s short. Should a sheet carry earlier changes?

The open question in NOTES.md, on a refused -, is still open. The program does what the notes say.

### What I tried
All of it was through the built program, on a terminal.
- Random keys, including + and -, on 1,000 random ballets of 3 to 7 roles, from any line. About
  50,000 screens and 626 printed sheets agreed with a model of my own that tries every cast, in
  labels, counts, order, selection and hold. The times included 0, exactly enough and 1 s short.
- The time that a list takes, on 1,900 random evenings of full size.
- Files that are empty, cut short, doubled, in UTF-16, or have a BOM, CR LF or bare CR. Names in
  Japanese, or with combining accents or emoji. Odd and huge times, and lines that resemble scenes.
- No dancers, everyone out, the last line chosen, and undoing a whole chain after changing the hold.
- Resizing from 1 by 1 to 200 by 60, Tab, Ctrl-C, a file through a link, a folder, no terminal on
  standard input, printing to a pipe or a full disk, and piping the program into itself.
