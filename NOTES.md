# Notes

## Open questions
- Is a rehearsal good for any pas de deux? Here it is: two dancers who have rehearsed together may
  take any partnered roles that they know.
- What happens when a replacement hasn't rehearsed with the partner who is already cast? Here the
  partner gives up that role too, and it has to be covered like any other.
- How long does a costume change take? Here each role has one time, for getting into its costume
  from any other. A dancer is on stage for the whole of a scene.

## Rules that must always hold
1. Nobody is cast in two roles that share the stage.
2. Nobody is cast in two roles that leave too little time to change costume.
3. Partnered roles go only to pairs who have rehearsed together.
4. Nobody dances a role they don't know, and a dancer who is out doesn't dance at all.
5. A plan is complete, and can be printed, only when every role has exactly one dancer.
6. The sheet for the stage door has every change, and nothing that hasn't changed.
7. Short chains are listed first, and no chain is called a dead end if it could be finished.
