# Reviews

## 2027-01-09, of 22920de
I found one bug, a search that's far too slow. I saw no wrong label or sheet for a whole and correct
file, and no panic.

### Bug: a list for a ballet of 15 roles is still being searched after nine minutes
**Input.** In bash, this writes rose.txt, in which Aurora is partnered by four princes:

    P='Prince 1, Prince 2, Prince 3, Prince 4'
    G=$(seq -s ', ' -f 'Guard %g' 10)
    cat > rose.txt <<END
    The Sleeping Beauty
    [Casting]
    Aurora: Ada
    $(n=0; for m in Carl Dan Ed Finn; do echo "Prince $((n += 1)): $m"; done)
    $(n=0; for m in Carl Dan Ed Finn Ian Jon Kit Leo Max Ned; do echo "Guard $((n += 1)): $m"; done)
    [Dancers]
    $(for m in Carl Dan Ed Finn Ian Jon Kit Leo Max Ned Gus Hal; do echo "$m: $P, $G"; done)
    Ada: Aurora
    Bea: Aurora
    [Partnered roles]
    $(for n in 1 2 3 4; do echo "Aurora & Prince $n"; done)
    [Rehearsed]
    $(for m in Carl Dan Ed Finn; do echo "Ada & $m"; done)
    Bea & Gus
    Bea & Hal
    [Costume changes]
    5m: Aurora, $P, $G
    [Running order]
    Prologue (25m): $G
    Interval (20m)
    Rose Adagio (8m): Aurora, $P
    END

Run `tmp/main rose.txt`, and press Enter, Down and Enter. That takes Carl out and opens Guard 1.

**The right answer** is "dead end" beside all eleven names, within seconds. The princes share a
scene, so Aurora needs four different men who have rehearsed with her. Without Carl, Ada has three
and Bea has two. Opening Prince 1 instead does show eleven dead ends, in under 0.1 s.

**What it did.** After 9m20s, when I stopped it, nine names still had "12 or more?" and "Still
looking for a way to cover everything". With eight guards and without Max and Ned, it took 36 s.
README.md allows for "an unlucky ballet", but this is a standard scene in a tiny cast, and she has
an hour at most.

It isn't rare. I made 800 random evenings in the shapes of The Nutcracker and The Sleeping Beauty,
with 107 or 120 roles and one to five dancers out. Each had a role with three or four partners. In
21, the first role's list wasn't final after 20 s. I gave eight of those 4 minutes, and none ended.
Seven of the eight had just one dancer out, and six never offered a plan. In one of the others, the
list had "4 changes" on top, so it can also happen when the evening can be saved. With couples in
place of those groups, all 800 lists were final within 20 s.

### For the owner to decide
README.md or NOTES.md names each of these gaps, but they could hurt someone. All use giselle.txt.
1. **A lost scene can leave a role with nobody, as well as hide a clash.** Delete the last line, or
   write it as `# 12 Until dawn (19m): …` or as `Giselle's farewell (19m)`. Mark Alina as out and
   choose the last row of the running order. Giselle counts as over, so the sheet has "Not dancing:
   Alina Moreau" and "Every role is danced as billed". Should a line like the second or third be
   refused? Should the screen say which roles of those who are out it takes to be over?
2. **A second sheet drops the first one's changes and its hold.** From Interval, cover Alina with
   Yuki, Clara, Noor and Elif, which needs a hold of 2m for Clara to dress as Myrtha. Say that Sofia
   drops out in the same interval. Put the four changes under [Casting] as README.md says, mark both
   as out, and choose Interval. Clara now counts as ready, and the sheet has no hold, one row for
   Wili 3, and "Every other role is danced as billed". If it replaces the first at the stage door,
   nobody is named for Giselle, and Clara is 90 s short. Should a sheet carry earlier changes?

The open question in NOTES.md, on a refused -, is still open. The program does what the notes say.

### What I tried
All of it was through the built program, on a terminal.
- Random keys, including + and -, on 1,000 random ballets of 3 to 7 roles, from any line. About
  50,000 screens and 626 printed sheets agreed with a model of my own that tries every cast, in
  labels, counts, order, selection and hold. The times included 0, exactly enough and 1 s short.
- The time that a list takes, on 1,900 random evenings of full size.
- Files that are empty, cut short, doubled, in UTF-16, or have a BOM, CR LF or bare CR. Names in
  Japanese, or with combining accents or emoji. Odd and huge times, and lines that resemble scenes.
- No dancers, everyone out, the last line chosen, and undoing a whole chain after changing the hold.
- Resizing from 1 by 1 to 200 by 60, Tab, Ctrl-C, a file through a link, a folder, no terminal on
  standard input, printing to a pipe or a full disk, and piping the program into itself.

## 2027-01-09, a second review, of 82cffbc
The code is the same, and I looked where the first review didn't. I found one bug, which widens the
one above: the search can also take minutes when no role has more than two partners. I saw no wrong
label or sheet for a whole and correct file, and no panic.

### Bug: with four cygnets hand in hand, a list is still being searched after nine minutes
**Input.** In bash, this writes cygnets.txt, which has 20 roles in one scene:

    S=$(seq -s ', ' -f 'Swan %g' 16)
    C=$(seq -s ', ' -f 'Cygnet %g' 4)
    cat > cygnets.txt <<END
    Swan Lake
    [Casting]
    $(for n in $(seq 16); do echo "Swan $n: Woman $n"; done)
    $(n=0; for w in Ann Bea Cat Dot; do echo "Cygnet $((n += 1)): $w"; done)
    [Dancers]
    $(for n in $(seq 16); do echo "Woman $n: $S"; done)
    Ann: $C, $S
    $(for w in Bea Cat Dot Eve Fay; do echo "$w: $C"; done)
    [Partnered roles]
    $(for n in 1 2 3; do echo "Cygnet $n & Cygnet $((n + 1))"; done)
    [Rehearsed]
    Ann & Bea
    Bea & Cat
    Cat & Dot
    Eve & Fay
    [Costume changes]
    5m: $S, $C
    [Running order]
    Lakeside (25m): $S, $C
    END

Run `tmp/main cygnets.txt`, and press Enter twice. That takes Woman 1 out and opens Swan 1.

**The right answer** is "dead end" beside all 16 names, within seconds. Only 16 dancers who know the
swans are left, so Ann has to be one. Without her, no four have rehearsed in a line: Bea, Cat and
Dot make three, and Eve and Fay make two. Delete `Eve & Fay`, and it does show 16 dead ends at once.

**What it did.** After nine minutes, when I stopped it, 15 names still had "10 or more?" and "Still
looking for a way to cover everything". There's no other empty role whose list could tell her. With
8 swans it took 5 s, and with 9 it took 40 s.

A pas de trois in which all three partner each other does the same. Take Cygnet 4 out of that file,
add `Cygnet 1 & Cygnet 3`, and replace the last two rehearsals with `Ann & Cat`, `Bea & Dot` and
`Cat & Eve`. Without Ann, no three have all rehearsed together, but after nine minutes 15 names had
"8 or more?".

I made 1,600 random evenings of 73 or 74 roles, each with one such line or trio, and one to three
dancers out. In 13, the first role's list wasn't final after 15 s. Of six that I ran again, four
took 74 to 136 s, and two hadn't ended after 3 minutes. README.md warns only of a role with three or
four partners, so try a fix for the Rose Adagio on these too.

### For the owner to decide
Each of these is a slip in giselle.txt that's accepted, and gives a sheet that can't be danced.
1. **A dancer who is listed twice, with another kind of space, is two people.** At the end of
   [Dancers], add `Clara Voss: Zulme` with a no-break space in the name, or with two spaces. Mark
   Ines as out, and keep pressing Enter. The sheet gives Zulme to Clara, who is on stage with her as
   Moyna. Should names that differ only in their spaces be the same name, and so be refused here?
2. **A file that has lost [Partnered roles] has no rule on partners.** The sections can come in any
   order, so a file that's cut short can lose it, and README.md only says to check the running
   order. Delete those three lines, mark Luca as out, and keep pressing Enter. Sami is Peasant boy,
   though he hasn't rehearsed with Clara. Should rehearsed pairs with no partnered roles be refused?
3. **An act's heading with its length adds time that doesn't exist.** README.md says that such a
   line is an interval, but `Act II` alone is refused, with an example that has a time. Put
   `Act II (46m30s)` above At the grave. From Interval, with Alina out, Yuki has 4 changes and the
   sheet has no hold, so Clara is 90 s short for Myrtha. Should the message, or README.md, say to
   write a heading as a comment?

### What I tried
All of it was through the built program.
- The time that the first list takes on 4,000 more random evenings of 40 to 90 roles, with no
  partners or only couples, including pairs of women, and on 60 of 242 roles. None took over 4 s.
- Clicks, Tab before opening or going back, keys sent in one burst, and 30 presses of + in a search.
- Ctrl-Z and fg, and piping into less. SIGTERM, SIGHUP and closing the terminal during a search.
  Replacing and then deleting the file while it's open. Memory after a long search, which was 5 MB.
- A chain of 25 changes, with its tree and sheet scrolled, six dancers out, and long role names. At
  80 by 24, a long explanation is cut with … and can't be scrolled, but opening the name shows each
  role's reason.
- Whether 41 odd files are accepted: wrapped lines, headings and decades in the running order, times
  in words, names with # or brackets, names in Persian and Hebrew, and missing headings.
