# If She Cannot Dance

This terminal program is for a ballet mistress who learns, an hour before the curtain, that a dancer
is out. It shows who could step in, which roles that would leave empty, and who could cover those in
turn, with the shortest chains of understudies first. When everything is covered, it prints the
changes for the stage door.

## Covering a dancer
Build the program, and run it on the example, which describes an evening of Giselle:

    stet build
    tmp/main examples/giselle.txt

Press Enter to mark Alina as out, and again to see who could dance Giselle. Press Enter seven more
times to follow the shortest chain, and then press p. The program prints this sheet:

    Giselle, Friday evening
    CAST CHANGES

    Not dancing: Alina Moreau

    ROLE     DANCED BY    IN PLACE OF   FIRST ON IN
    Giselle  Yuki Tanaka  Alina Moreau  Village morning
    Myrtha   Clara Voss   Yuki Tanaka   The Wilis rise
    Moyna    Noor Haddad  Clara Voss    The Wilis rise
    Wili 1   Elif Demir   Noor Haddad   The Wilis rise

    Every other role is danced as billed.

To save the sheet, add `> stage-door.txt` to the command. The ballet's file is never changed.

| Key | What it does |
|-|-|
| Up, Down | They move through a list. |
| Space | It marks a dancer as out, or as back in. Several dancers can be out. |
| Enter, Right | They open what's selected. In the list of dancers, they go on to the empty roles, and mark the selected dancer as out if there's nothing else to cover. |
| Left, Esc, Backspace | They go back one step. |
| Tab | It moves between the list and the tree of the chain, so that you can scroll a long tree. |
| r | In the list of dancers, it opens the running order. |
| +, - | With a line of the running order chosen, they hold the curtain for a minute more or less. |
| p | It prints the changes and quits, once everything is covered. |
| q | It quits without printing. |

| Beside a name | What it means |
|-|-|
| 4 changes | The shortest complete plan with this choice gives four roles a new dancer, counting those already chosen. |
| 4 or more? | The search is still going on, and the list is sorted again as answers come in. |
| dead end | No complete plan has this choice. You can still open it to see why. |
| ruled out | It would undo a choice that you made further up the chain. |
| too late | There isn't time to dress before the role's next scene. |

## After the curtain has gone up
Say that Alina is hurt in the mad scene. Mark her as out with Space, press r, move down to Interval
and press Enter. That line is about to start, and every line above it has been danced as billed.
Then go on as before. Berthe is over by now, so Ruth can finish Giselle with one change.

Only the scenes still to come count, both for clashes and for partnerships. A role with no scene
left is over, and needs nobody. Whoever takes over a role starts dressing now, and needs its whole
dressing time before its next scene, while a dancer who keeps a billed role is ready.

To make more time, press + to hold the curtain, for up to 60 minutes. Here Yuki is a dead end,
because Myrtha's understudies are too late, until you press + twice. Your choices stay when the hold
changes, so - is refused if a dancer you've chosen needs all of it.

To change the line or who is out, go back to the list of dancers, which drops the chain. Choosing
any row sets the hold back to 0, and "Before the curtain" plans the whole evening again.

## The ballet's file
The file is UTF-8 text, and begins with the title. The sections can come in any order, case and the
spacing of names don't matter, and a line that starts with # is a comment. A comment needs a line of
its own.

    Swan Lake

    # Each role and its dancer. Leave the name out if the role isn't cast yet.
    [Casting]
    Odette: Ada
    Prince: Carl
    Swan: Bea

    # Each dancer and all the roles they know, including those they're cast in.
    [Dancers]
    Ada: Odette
    Bea: Swan, Odette
    Carl: Prince
    Eve: Swan

    # This heading is needed if any pair has rehearsed, but it may be left empty.
    [Partnered roles]
    Odette & Prince

    # Each pair who have rehearsed together, including those who are cast together.
    [Rehearsed]
    Ada & Carl
    Bea & Carl

    # How long it takes to get into each role's costume from any other. Every role needs a time.
    [Costume changes]
    5m: Odette
    90s: Prince, Swan

    # Each scene, its length and who is on. Split a scene where someone leaves early.
    [Running order]
    Palace (4m30s): Prince
    Interval (20m)
    Lakeside (25m): Odette, Prince, Swan

A mistake is reported with its line, and so is a casting that already breaks a rule. Three kinds of
line are refused in the running order, because they could lose a scene or add time:
- A line can't start with # and then a digit. Number a scene as `No. 3`.
- A line with no roles can't be named by a role, as `Odette and the hunters (25m)` is. List the
  roles after the time.
- A line with no roles can't begin with the word Act. Write a heading as a comment, like `# Act II`.

## Limits
**The program can't notice every lost scene, so check that the running order is whole.** It takes a
file that's cut short, or a scene that's commented out, as written, and `Odette's variation (4m)` is
an interval to it. Each of those can hide a clash, or make a role seem to be over. Above the sheet,
the screen names any role of someone who is out that it takes to be over, but that's the only sign.

**Other slips in the file can go unnoticed too.** A heading such as `Second act (46m)` counts as an
interval, and adds time that doesn't exist. If lines are lost from [Partnered roles], or that
section and [Rehearsed] are both lost, the roles can go to a pair who haven't rehearsed. A dancer
who is listed again as `C. Voss` or `ClaraVoss`, without an accent, or with a look-alike letter or
an invisible joiner, is two people, and could be given two roles in one scene.

**The program doesn't remember a sheet that it has printed.** If a second dancer is hurt, put the
earlier changes under [Casting], and mark both dancers as out. The new sheet leaves those changes
out, and allows no time to dress for them, so keep the first sheet up, with any hold that it still
needs. The file is checked on the whole evening, so it may refuse a change that only works from
partway through, such as Ruth as both Berthe and Giselle. In that case, leave the role that's over
uncast, as `Berthe:`. If both roles are still to come, use a copy of the file without the scenes
that are over, or the roles and partnerships that are only in those.

**A list can take minutes.** In 5,000 random ballets of 100 roles with a partnered group, such as
four cygnets, 99 lists in 100 were final within a second, but two weren't after three minutes.
Larger groups are slow more often: with 9 to 16 roles tied together, 4 lists in 60 took over ten
seconds. The keys work meanwhile, though in a hard search one can wait for two seconds. Each + or -
starts the list's search again.

## What's proved
`stet prove` proves these for every ballet, as the program read it. They're about calls that return,
so they don't say that a search ends, or that the program never panics.
- Nobody has two roles that share a scene, or that leave too little time to change costume.
  Partnered roles are held only by pairs who have rehearsed together. Everyone knows their roles,
  and nobody who is out has a role in a chain or a plan.
- A chain starts from the billing. A dancer who steps in empties just the roles that would otherwise
  break a rule, and the earlier choices stay.
- A role's list has everyone who could step in. A dead end has no way to finish, and no way to
  finish with a dancer has fewer changes than the number that's worked out for them. A suggested
  chain covers everything.
- Shorter chains come first, then those still being searched, then dead ends, and then the rest.
- The selection is on the first name until you move it or open a name. After that, sorting the list
  never takes it off its dancer.
- A chain becomes a plan exactly when every role has one dancer. The sheet's table has a row for
  each role that changes and no other, with the right names, in order of first entrance. The sheet
  says that nothing changes only if that's so, and a print that succeeds has written all of it.
- With a line chosen, all of this holds for the scenes still to come, and understudies are too late
  exactly when they lack the time to dress. The roles that are picked out as over are exactly those
  that are billed to someone who is out, and have no scene left.
- With a line chosen, the hold changes exactly when it stays from 0 to 60 and everyone who has been
  chosen still has time to dress. That keeps every choice, and no chain or list is left over from
  another hold.
- Once a file's lines, names and times have been picked out, none is lost or added on the way into
  the ballet.

## What's only tested
`stet test --scripts` runs the tests, which cover the rest.
- Cutting the file into lines, names and times is only tested, and so are matching names and which
  files are refused. Random ballets are written down untidily, and have to read back the same.
- Whether searches end, and how soon, is only tested. Their answers are compared with a slow model
  on thousands of small random ballets, and the lists for ballets of 100 roles have to be final
  within a set amount of searching.
- The order of equal chains is only tested, and so is that a name is listed once.
- The sheet's heading and the lining up of its columns are only tested. Printed sheets are read back
  and compared with the plan.
- The keys and all that's drawn on the screen are only tested. That includes the labels, the
  explanations, which keys count as moving the selection, and that p prints the plan on the screen.

NOTES.md has the finer rules, and AGENTS.md is a guide to the code.
