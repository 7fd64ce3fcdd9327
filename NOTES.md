# Notes

## Open questions
- **What happens when a day's dangerous spells don't fit in "a few" messages?** Safety wins: the day
  gets more messages than were asked for, and the adviser is warned.
- **Which clock do the hours use?** The brief names none, and a message has no room to. So the input
  has to be in the team's own time, in whole hours, and a time with a zone is refused.
- **What are the team's limits?** The brief gives none. They have to be given on each run, since a
  default could pass an hour as safe that the team wouldn't.

## Rules that must always hold
1. No message is longer than the device allows.
2. Every forecast hour is reported exactly once for each camp, and no other hour is.
3. It's never windier, colder or snowier in the forecast than a message says.
4. An hour beyond one of our limits never shares a period with an hour inside that limit, so no
   dangerous spell and no calm window is lost.
5. Any one message makes sense if the others are lost: it has its date, its number out of how many,
   its camps, its hours and its units.
6. The summit is never merged with another camp, and its hours are held to a tighter tolerance.
7. Only one day is held at a time, and a day is printed whole or not at all.
