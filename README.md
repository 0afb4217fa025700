# If She Cannot Dance

A dancer is out, an hour before the curtain. This terminal program opens the cast into chains of
understudies: who could step in, which roles that leaves empty, and who could cover those in turn.
When everything is covered, it prints the changes for the stage door.

    stet build
    tmp/main examples/giselle.txt
    tmp/main examples/giselle.txt > stage-door.txt

The changes go to standard output, so they can be saved or piped to a printer. The ballet's file is
never changed. To try it, keep pressing Enter, which takes Alina out and follows the shortest chain,
and then press p. On the screen, a row of the sheet's table that's too wide is cut, and ends with …,
but it's printed whole.

    ╭ Who could dance Giselle? ──────────╮╭ The chain (? is a suggestion) ─────────╮
    │ Yuki Tanaka             4 changes  ││ Giselle: Yuki Tanaka?                  │
    │ Clara Voss              8 changes  ││ └ Myrtha: Clara Voss?                  │
    │ Ruth Adeyemi             dead end  ││   └ Moyna: Noor Haddad?                │
    │                                    ││     └ Wili 1: Elif Demir?              │
    ╰────────────────────────────────────╯╰────────────────────────────────────────╯

| Key | What it does |
|-|-|
| Up, Down | Move through a list |
| Space | In the list of dancers, mark one as out or back in. Several can be out |
| Enter, Right | Open the selected role or replacement. In the list of dancers, go on to the empty roles, marking the selected dancer as out if there's nothing else to cover |
| r | In the list of dancers, open the running order, to choose the line that's about to start |
| +, - | With a line chosen, hold the curtain for a minute more or less, on any screen but the running order |
| Left, Esc, Backspace | Go back one step |
| Tab | Move between the list and the tree, to scroll a long one |
| p | Print the changes and quit, once everything is covered |
| q | Quit without printing |

| Beside a name | What it means |
|-|-|
| 4 changes | The shortest complete plan with this choice changes four roles, counting those already chosen |
| 4 or more? | The search is still going on, and the list is sorted again as answers come in |
| dead end | No complete plan has this choice. You can still open it to see why |
| ruled out | It would undo a choice that you made further up the chain |
| too late | With a line chosen, there isn't time to dress before the role's next scene |

While a list is being sorted, the selection stays on the first row, whoever is there. Once you move
it or open a name, it stays with its dancer, even if you bring it back to the first row. A list
that's opened afresh starts on the first row again. Changing the hold doesn't count as moving it.

## After the curtain has gone up
Say that Alina is hurt in the mad scene. Mark her as out with Space, press r, move down to Interval
and press Enter. That line is about to start, and every line above it has been danced as billed.
Then go on as usual. Berthe is over by now, so Ruth can finish Giselle with one change:

    Giselle, Friday evening
    CAST CHANGES

    From: Interval (after The mad scene)
    Not dancing: Alina Moreau

    ROLE     DANCED BY     IN PLACE OF   FIRST ON IN
    Giselle  Ruth Adeyemi  Alina Moreau  The Wilis rise

    Every other role is danced as billed.

- A role with no scene left is over, and needs nobody. Every other role needs one dancer for all of
  its remaining scenes. FIRST ON IN is its next one.
- Above the sheet, the screen names each role that's over and is billed to someone who is out, as in
  `Berthe is over (last on in The mad scene)`. Those lines aren't printed. If one is wrong, the file
  has lost a scene.
- Only the remaining scenes can make a clash, and partnered roles need a rehearsed pair only if they
  still share one.
- Whoever takes over a role starts dressing now, and needs its whole dressing time before its next
  scene. A dancer who keeps a billed role is ready for it.
- To make more time, press + to hold the curtain before the chosen line, for up to 60 minutes. Yuki
  is a dead end above, since Myrtha's understudies are "too late", and the explanation says that it
  would take 2 more minutes. Press + twice there, and they can be chosen. The sheet has any hold.
- After + or -, you're on the same screen, with the choices that you've made. It's worked out again
  for the new hold, and so is each screen that you go back to.
- If a dancer you've chosen needs the whole hold to dress, - leaves it as it is, and the screen says
  who that is. Go back past that choice to make it shorter.

To change the line or who is out, go back to the list of dancers. Choosing any row sets the hold
back to 0, and "Before the curtain" plans the whole evening again.

**Changes that were made earlier in the evening have to be in the file's casting.** The program
doesn't remember a sheet that it has printed. So if a second dancer is hurt, first put the earlier
changes under [Casting], and mark both dancers as out. Those changes then count as billed, so the
new sheet leaves them out, and it doesn't allow time to dress for them. Keep the first sheet up, and
keep any hold that it still needs.

The file is still checked on the whole evening, so it may refuse a change that only works from
partway through, such as Ruth as both Berthe and Giselle. Then leave the role that's over uncast, as
`Berthe:`. If both roles are still to come, take the scenes that are over out of a copy of the file,
with any roles and partnerships that are only in those.

## The ballet's file
It's UTF-8 text, and begins with the title. The sections can come in any order, case doesn't matter,
and a line that starts with # is a comment. A comment needs a line of its own.

    Swan Lake

    # Each role and its dancer. Leave the name out if the role isn't cast yet.
    [Casting]
    Odette: Ada
    Prince: Carl
    Swan: Bea

    # Each dancer and all the roles they know, including those they're cast in.
    [Dancers]
    Ada: Odette
    Bea: Swan, Odette
    Carl: Prince
    Eve: Swan

    [Partnered roles]
    Odette & Prince

    # Each pair who have rehearsed together, including those who are cast together.
    [Rehearsed]
    Ada & Carl
    Bea & Carl

    # How long it takes to get into each role's costume. Every role needs a time.
    [Costume changes]
    5m: Odette
    90s: Prince, Swan

    # Each scene, its length and who is on. Split a scene where someone leaves early.
    [Running order]
    Palace (4m30s): Prince
    Interval (20m)
    Lakeside (25m): Odette, Prince, Swan

A mistake is reported with its line, and so is a casting that already breaks a rule.

In the name of a dancer or a role, any run of spaces of any kind counts as one space, and zero-width
spaces and soft hyphens are ignored. A name is shown as [Dancers] or [Casting] spells it. Any other
difference makes another name, so a dancer who is listed again as `C. Voss` or `ClaraVoss`, without
an accent, or with a look-alike letter or an invisible joiner, is two people, and could be given two
roles in one scene.

A file that has pairs under [Rehearsed] needs a [Partnered roles] heading, which may be left empty.
That can't catch a file that has lost both sections, or some or all of the lines under [Partnered
roles]. Those roles can then go to a pair who haven't rehearsed.

Under [Running order], these two are mistakes, since each could lose a scene:
- A line that starts with # and then a digit. Number a scene as `No. 3`, and put a space after the #
  of a comment.
- A line that lists no roles, but is named by one, such as `Odette and the hunters (25m)`. That's
  when the role is the whole name, or a whole part of it between commas, & or the word "and". List
  the roles after the time, as in `Swan (25m): Swan`.

So is an act's heading, since its length would add time that doesn't exist. That's a line that lists
no roles, and begins with "Act" with no letter straight after it. Write it as a comment, as in
`# Act II`. Any other heading with a time, such as `Second act (46m)` or `Acte II (46m)`, is taken
for an interval, and can hide a hold that's needed or a change that's too quick.

**The program can't notice every lost scene.** A file that's cut short, a scene that's commented
out, and any other line with a time and no roles, such as `Odette's variation (4m)`, are taken as
written. That last is an interval, with nobody on stage. Each can hide a clash, or make a role seem
to be over so that nobody covers it. The screen only shows that for the roles of those who are out,
so it can't show a hidden clash, or a lost scene of a role that's uncast or is on again later. So
check that the running order is whole.

## What's proved
All of this is about the ballet as the program read it. Picking out the file's lines, names and
times is only tested, and so are the keys and what's drawn on the screen.

In every cast:
- Nobody has two roles that share a scene, or that leave too little time to change costume.
- Partnered roles are held only by pairs who have rehearsed together.
- Everyone knows their roles, and nobody who is out has a role in a chain or a plan.

For chains:
- Every chain that you open starts from the billing, without just those who are marked as out, and
  has the line and the hold that are chosen.
- A dancer can step in exactly when the role is empty, they know it, they aren't out or too late,
  and it would undo no earlier choice.
- Stepping in empties just the roles that would otherwise break a rule, and the chain records which
  those are. Nobody else moves, and the earlier choices stay.
- A chain's length is the number of roles that have a new dancer.

For a role's list, where a way to finish is any full cast that keeps the rules and your choices:
- It has everyone who could step in, and only those who can't are ruled out. Opening a name puts
  that dancer in the role.
- A dead end has no way to finish. A suggested chain covers everything, and no way to finish with
  that dancer has fewer changes.
- "4 or more?" means that no way to finish with that dancer has fewer than four changes. It may yet
  be a dead end.
- Shorter chains come first, then those still being searched, then dead ends, then those ruled out.
  So if there's a way to finish, then once the searches end, none is shorter than the first name's.
- The selection is on the first name until you move it or open a name. After that, sorting the list
  never takes it off its dancer. Which keys count as moving it is only tested.

For the sheet:
- A chain becomes a plan exactly when every role has a dancer, and a role can't have two.
- Its table has one row for each role whose dancer differs from the billing, and no other. Each row
  has the right role, dancers and first scene, and they're in order of first entrance.
- It says that every role is danced as billed only if that's so. Otherwise it has the whole table.
- A run prints at most one sheet, and a print that succeeds has written all of it.

With a line chosen, the casts, chains, lists and sheets above are for the rest of the evening:
- Only the scenes from the chosen line on count, and only the roles that are in them. So a role
  that's over can't change. Times, understudies, rehearsals and billing are as in the file.
- Partnered roles need a rehearsed pair exactly when they still share a scene.
- Whoever takes over a role has its whole dressing time before each of its remaining scenes,
  counting the hold. Whoever has a role under [Casting] is taken to be ready for it.
- A role's understudies are too late exactly when that time is too short. The minutes that are
  worked out for the explanation are enough, and one fewer wouldn't be.
- The roles that are picked out as over are exactly those that are billed to someone who is out, and
  have no scene left. The scene that's found for each is its last. Showing them is only tested.

For a change of hold:
- It's made exactly when a line is chosen, the new hold is from 0 to 60, and everyone who has been
  chosen would still have time to dress. Otherwise no chain or list changes.
- It keeps every choice, the line and who is out, and the same list stays open. A selection that you
  haven't moved or opened is on the first name, and any other stays with its dancer or its role.
- Every chain and list that the program holds is for the current hold. Undoing a choice opens the
  list that it was made in, with that dancer selected.

For a file that's accepted:
- Once the lines, names and times have been picked out, none is lost or added on the way into the
  ballet. That covers the scenes and their order, the dressing times, who knows each role, the
  partnered and rehearsed pairs, and the billing.

These proofs are about calls that return. They don't say that a search ends, or that the program
never panics.

## What's only tested
- That searches end, and how soon. They're compared with trying every cast on 1,500 small random
  ballets, and with backtracking on 400 of 10 to 16 roles whose crowded scenes overlap, and on 300
  with a partnered group. Lists have to be final within a set amount of searching for 30 random
  ballets of 100 roles with couples and trios, 30 with a group as well, and 104 in which a corps
  needs the group's dancers. Lists from every line, with a hold, are compared with a model of the
  rest of an evening, on Giselle and on 660 random ballets.
- Cutting the file into lines, sections, names and times, matching names, and which files are
  refused. Random ballets are written down untidily, with any spacing in their names, and have to
  read back the same, and a random casting has to be accepted just when it can be performed. A
  random scene that's numbered with #, or named by its roles, has to be refused at its line. So does
  an act's heading, a name that's listed again, and a rehearsed pair with no [Partnered roles].
- The order of equal chains, and that a name is listed only once.
- The sheet's title, its lines about the chosen line, the hold and who isn't dancing, and the
  library that lines up its columns. Printed sheets are read back and compared with the plan.
- The screen and its keys: that each result has the right label, the tree, the explanations, that
  an untouched list shows its top, that wide rows of the sheet are cut, that r, + and - choose the
  right line and hold, that those stay in view, that a refused - names the right choice, and that p
  chooses the plan on the screen for printing. After random keys, including + and -, the screen and
  the sheet are compared with those from setting the hold first and making each choice again. In
  random evenings, each role of someone who is out has to be on the sheet, or said to be over.

## How long a list takes
These times are for the first list of a random ballet of 100 roles, with one to three dancers out. A
group is roles that are tied together by partnerships: a role with three or four partners, four in a
line or a ring, or three who all partner each other.

| Besides couples and trios | Ballets | Time until the list was final |
|-|-|-|
| Nothing | 800 | All within a second |
| One group | 5,000 | 99 in 100 within a second, and all but two within 3 s |
| Three groups | 600 | All within 2 s |
| One larger group, of up to eight roles | 340 | All within 9 s |
| One group of 9 to 16 roles | 60 | All but four within 10 s |

**So a list can still take minutes.** In those two of the 5,000, some names had "or more?" after
three minutes, and the lists were as slow without the group's partnerships. A group of more than
eight roles is searched as if it were couples and trios, and is slow more often. The keys work
meanwhile, though in a hard search one can wait for two seconds. In a role's list, each + or -
starts the search again, so it takes as long as opening that list.
