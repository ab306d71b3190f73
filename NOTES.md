# Notes

## Open questions
- **What makes a variant more specific?** The one with more conditions is taken to be. So `host=desk` and `os=linux` tie on a Linux machine named desk, and the plan stops, where some people would expect the host to win.
- **What if the winning copy differs from what the machine has?** "The variant wins" and "the same bytes afterward" then disagree. The bytes are put first: the plan stops and names both copies, and she deletes the one that she doesn't want.
- **Does releasing a setting remove its managed copy?** It doesn't, since her other machines may still be linked to it.

## Rules that must always hold
1. Every path that I adopt reads the same bytes afterward as before, even if the command is killed or the power fails halfway.
2. A folder that holds anything I marked local is never linked whole, and nothing local is ever put in the managed folder.
3. The most specific variant that matches this machine wins, and a tie stops the plan.
4. Releasing a setting gives me an ordinary file with the same bytes, and it stays that way.
5. No file of mine is overwritten or deleted unless the same bytes are kept somewhere else.
6. Looking at the plan changes nothing, and nor does a plan that stops.
